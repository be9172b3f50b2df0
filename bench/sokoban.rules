// Sokoban, with chained pushes.
layer Target
layer Player Crate Wall
player Player

symbol # = Wall
symbol @ = Player
symbol $ = Crate
symbol o = Target

[ > Player | Crate ] -> [ > Player | > Crate ]
[ > Crate | Crate ] -> [ > Crate | > Crate ]

goal all Target on Crate
