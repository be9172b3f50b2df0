########
#@.R...#
#.##.R.#
#..R.#.#
#.##...#
#....R.#
#..o.#.#
########
