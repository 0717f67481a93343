# A band of a winter sweater, 49 stitches wide.
yarn . #f4efe2
yarn # #24467a
yarn o #c23b32
yarn * #e9b44c
yarn ^ #2f7452
chart
#################################################
##*###*###*###*###*###*###*###*###*###*###*###*##
#*#*#*#*#*#*#*#*#*#*#*#*#*#*#*#*#*#*#*#*#*#*#*#*#
*###*###*###*###*###*###*###*###*###*###*###*###*
#################################################
##.###.###.###.###.###.###.###.###.###.###.###.##
#...#...#...#...#...#...#...#...#...#...#...#...#
.................................................
o...o...o...o...o...o...o...o...o...o...o...o...o
.................................................
....#.......#.......#.......#.......#.......#....
....##.....##.......##.....##.......##.....##....
....###...###.......###...###.......###...###....
.###.###.###.###.###.###.###.###.###.###.###.###.
..###.##.##.###...###.##.##.###...###.##.##.###..
...###.#.#.###.....###.#.#.###.....###.#.#.###...
....###.o.###.......###.o.###.......###.o.###....
.......ooo.............ooo.............ooo.......
....###.o.###.......###.o.###.......###.o.###....
...###.#.#.###.....###.#.#.###.....###.#.#.###...
..###.##.##.###...###.##.##.###...###.##.##.###..
.###.###.###.###.###.###.###.###.###.###.###.###.
....###...###.......###...###.......###...###....
....##.....##.......##.....##.......##.....##....
....#.......#.......#.......#.......#.......#....
.................................................
o...o...o...o...o...o...o...o...o...o...o...o...o
.................................................
#...#...#...#...#...#...#...#...#...#...#...#...#
##.###.###.###.###.###.###.###.###.###.###.###.##
#################################################
*###*###*###*###*###*###*###*###*###*###*###*###*
#*#*#*#*#*#*#*#*#*#*#*#*#*#*#*#*#*#*#*#*#*#*#*#*#
##*###*###*###*###*###*###*###*###*###*###*###*##
#################################################
##*###*###*###*###*###*###*###*###*###*###*###*##
#*#*#*#*#*#*#*#*#*#*#*#*#*#*#*#*#*#*#*#*#*#*#*#*#
*###*###*###*###*###*###*###*###*###*###*###*###*
#################################################
##.###.###.###.###.###.###.###.###.###.###.###.##
#...#...#...#...#...#...#...#...#...#...#...#...#
.................................................
....^.......^.......^.......^.......^.......^....
...^^^.....^^^.....^^^.....^^^.....^^^.....^^^...
....^.......^.......^.......^.......^.......^....
...^^^.....^^^.....^^^.....^^^.....^^^.....^^^...
..^^^^^...^^^^^...^^^^^...^^^^^...^^^^^...^^^^^..
...^^^.....^^^.....^^^.....^^^.....^^^.....^^^...
..^^^^^...^^^^^...^^^^^...^^^^^...^^^^^...^^^^^..
.^^^^^^^.^^^^^^^.^^^^^^^.^^^^^^^.^^^^^^^.^^^^^^^.
....o.......o.......o.......o.......o.......o....
.................................................
o.o.o.o.o.o.o.o.o.o.o.o.o.o.o.o.o.o.o.o.o.o.o.o.o
ooooooooooooooooooooooooooooooooooooooooooooooooo
