# A doll's sweater front, with armholes and a neck.
yarn o #f4efe2
yarn x #24467a
yarn r #c23b32
gap .
chart
....xxxxxx...........rrrrrr....
....xxxxxx...........rrrrrr....
....xxxxxx...........rrrrrr....
....xxxxxx...........rrrrrr....
....oooooo...........oooooo....
....ooooooo.........ooooooo....
....oooxooox.......xoooxooo....
....ooooooooo.....ooooooooo....
....ooooooooooooooooooooooo....
....ooooooooooooooooooooooo....
....oooxoooxoooxoooxoooxooo....
...ooooooooooooooooooooooooo...
..ooooooooooooooooooooooooooo..
ooooooooooooooooooooooooooooooo
oxoxoxoxoxoxoxoxoxoxoxoxoxoxoxo
ooooooooooooooooooooooooooooooo
ooorooooorooooorooooorooooorooo
oorrrooorrrooorrrooorrrooorrroo
orrrrrorrrrrorrrrrorrrrrorrrrro
oorrrooorrrooorrrooorrrooorrroo
ooorooooorooooorooooorooooorooo
ooooooooooooooooooooooooooooooo
oxoxoxoxoxoxoxoxoxoxoxoxoxoxoxo
ooooooooooooooooooooooooooooooo
xxxxxxxxxxxxxxxxxxxxxxxxxxxxxxx
xxxxxxxxxxxxxxxxxxxxxxxxxxxxxxx
