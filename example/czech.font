// A few Czech letters and footnote marks, rendered from DejaVu Serif at 32 pixels to the em.
// See LICENSE in this folder.
em 2048
pixel 64

glyph T width 1366 left 0 top 23
#####################
#####################
##.......###.......##
##.......###.......##
##.......###.......##
.........###.........
.........###.........
.........###.........
.........###.........
.........###.........
.........###.........
.........###.........
.........###.........
.........###.........
.........###.........
.........###.........
.........###.........
.........###.........
.........###.........
.........###.........
.........###.........
......#########......
......#########......

glyph Ť width 1366 left 0 top 30
......##.....##......
.......##...###......
.......###.###.......
........#####........
..........##.........
.....................
.....................
#####################
#####################
##.......###.......##
##.......###.......##
##.......###.......##
.........###.........
.........###.........
.........###.........
.........###.........
.........###.........
.........###.........
.........###.........
.........###.........
.........###.........
.........###.........
.........###.........
.........###.........
.........###.........
.........###.........
.........###.........
.........###.........
......#########......
......#########......

glyph a width 1221 left 2 top 17
...#######......
.###########....
.###.....####...
.##.......###...
.#.........##...
...........###..
..........####..
..############..
.####.....####..
####.......###..
###........###..
###........###..
###........###..
###.......####..
####......####..
.####...########
..#######..#####
.....#..........

glyph á width 1221 left 2 top 26
.........###....
........###.....
........##......
.......##.......
......###.......
.....###........
................
................
................
...#######......
.###########....
.###.....####...
.##.......###...
.#.........##...
...........###..
..........####..
..############..
.####.....####..
####.......###..
###........###..
###........###..
###........###..
###.......####..
####......####..
.####...########
..#######..#####
.....#..........

glyph d width 1311 left 2 top 24
.........######...
............###...
............###...
............###...
............###...
............###...
............###...
....#####...###...
..#########.###...
.####.....#####...
.###.......####...
####.......####...
###.........###...
###.........###...
###.........###...
###.........###...
###.........###...
###.........###...
###.........###...
####.......####...
.###.......####...
.####.....#####...
..#####.###.#####.
...#######..######

glyph ď width 1311 left 2 top 24
.........######...###
............###...###
............###...###
............###...##.
............###...##.
............###...#..
............###......
....#####...###......
..#########.###......
.####.....#####......
.###.......####......
####.......####......
###.........###......
###.........###......
###.........###......
###.........###......
###.........###......
###.........###......
###.........###......
####.......####......
.###.......####......
.####.....#####......
..#####.###.#####....
...#######..######...

glyph e width 1212 left 2 top 17
....#######....
...#########...
..###.....###..
.###.......###.
####.......####
###.........###
###.........###
###############
###############
###............
###............
###............
###.........###
.###........###
.####......###.
..####....###..
....########...

glyph k width 1241 left 1 top 24
######.............
..####.............
...###.............
...###.............
...###.............
...###.............
...###.............
...###....#######..
...###....########.
...###......##.....
...###.....##......
...###....##.......
...###...##........
...###..##.........
...###.####........
...########........
...####.####.......
...###...####......
...###....####.....
...###.....###.....
...###.....####....
...###......####...
########...#######.
########..#########

glyph l width 655 left 1 top 24
######..
..####..
...###..
...###..
...###..
...###..
...###..
...###..
...###..
...###..
...###..
...###..
...###..
...###..
...###..
...###..
...###..
...###..
...###..
...###..
...###..
...###..
########
########

glyph n width 1319 left 1 top 17
######..######.....
######.########....
...#####....###....
...####......###...
...###.......###...
...###.......###...
...###.......###...
...###.......###...
...###.......###...
...###.......###...
...###.......###...
...###.......###...
...###.......###...
...###.......###...
...###.......###...
########...########
########...########

glyph o width 1233 left 2 top 17
....#######.....
...##########...
..###.....####..
.###.......###..
####........###.
###.........###.
###.........####
###.........####
###.........####
###.........####
###.........####
###.........###.
####........###.
.###.......####.
.####......###..
..####...####...
....########....

glyph ť width 823 left 1 top 25
........###.
........###.
........##..
...##...##..
..###..###..
..###...#...
..###.......
..###.......
###########.
###########.
..###.......
..###.......
..###.......
..###.......
..###.......
..###.......
..###.......
..###.......
..###.......
..###.......
..###.......
..###....###
...###...##.
...###..###.
....######..

glyph t width 823 left 1 top 22
...##.......
..###.......
..###.......
..###.......
..###.......
###########.
###########.
..###.......
..###.......
..###.......
..###.......
..###.......
..###.......
..###.......
..###.......
..###.......
..###.......
..###.......
..###....###
...###...##.
...###..###.
....######..

glyph v width 1157 left 0 top 17
#######.....######
########....######
..###.........##..
..####........##..
...###.......##...
...###.......##...
....###.....##....
....###.....##....
....####....##....
.....###...##.....
.....###...##.....
......###.##......
......###.##......
......######......
.......####.......
.......####.......
........##........

glyph ¹ width 821 left 2 top 24
....#...
..####..
######..
#..###..
...###..
...###..
...###..
...###..
...###..
...###..
...###..
...###..
.#######
.#######

glyph ? width 1098 left 2 top 24
....#####.....
.##########...
####....####..
###......####.
##........###.
##........####
..........####
..........####
..........###.
.........####.
.........###..
.......#####..
.....#####....
.....###......
.....##.......
.....##.......
.....##.......
.....##.......
..............
..............
.....##.......
....####......
....####......
....###.......

glyph . width 651 left 3 top 4
.##.
####
####
####
