####################
#.....#..~~~.o.....#
#.$~~.#..g.....##..#
#..o~....#...$~~o..#
#...##._.#..g~.....#
#.m..o~~$.k.o..#...#
#..g...D..g~~~.#.$.#
#..#>>>$.@.$..._.~.#
#..#.o..g.#.<<<..~.#
#..k..$.m_#.~g..##D#
#.##.~~.o...~....#.#
#...#.....G....#.#o#
#.o....#..g....#.###
#......#.......#...#
####################
