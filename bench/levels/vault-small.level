########
#k..g.o#
#.$~~g.#
#.@.$._#
#m>>g#D#
#.$..<o#
#...G..#
########
