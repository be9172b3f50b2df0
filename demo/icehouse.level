#########
#...#..o#
#@$$~~~.#
#.$.#.x.#
#...xo.o#
#########
