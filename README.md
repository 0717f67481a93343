# knitpass

Splits a multicolor sweater chart into packed needle selections, one for each pass of a yarn.
