####################
#@..R....R.....R...#
#.####..###...###..#
#.........R........#
#...R....###...R...#
#..###........###..#
#.......R..........#
#......###....R....#
#..R.........###...#
#.###....R.........#
#.......###....R...#
#...R.........###..#
#..###.............#
#.......o..........#
####################
