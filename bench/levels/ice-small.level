########
#..o..x#
#.$~~$o#
#..$@~.#
#ox#$~.#
#.$~.o.#
#...o..#
########
