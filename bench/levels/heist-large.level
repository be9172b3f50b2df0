####################
#.....#......o....E#
#.$...#........##..#
#..o..D..#...$..o..#
#...##...#.........#
#.E..o..$s..o..#...#
#......(.......#.$.#
#..#...$.@.$.......#
#..#.o....#........#
#.....$...#.....##D#
#.##....o........#.#
#...#.....E..).#.#o#
#.o....#.......#.###
#......#.......#...#
####################
