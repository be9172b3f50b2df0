####################
#.....#..~~~.o.....#
#.$~~.#..$..x..##..#
#..o~....#...$~~o..#
#...##.x.#..~~.....#
#.$..o~~$...o..#...#
#..x...#..$~~~.#.$.#
#..#~~~$.@.$...x.~.#
#..#.o..~.#.~.o..~.#
#.....$.~x#.~$..##.#
#.##.~~.o...~......#
#...$~~...##..$~~o.#
#.o....#..x....#...#
#......#...o...#.o.#
####################
