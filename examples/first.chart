# Two rows of five stitches, in cream and navy.
yarn o #f4efe2 left
yarn x #24467a left
chart
oxoxo
xxooo
