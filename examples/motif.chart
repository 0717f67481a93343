# A small motif, to try with --repeat.
yarn o #f4efe2
yarn x #24467a
yarn r #c23b32
chart
ooo
oxr
xxo
