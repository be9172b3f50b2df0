########
#(...#o#
#.$s.D.#
#.@$...#
#..$.#.#
#).....E
#...o..#
########
