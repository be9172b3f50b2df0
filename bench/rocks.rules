// Rocks fall until they land, all in one turn.
layer Target
layer Player Rock Wall
group Solid = Player Rock Wall
player Player
symbol @ = Player
symbol R = Rock
symbol # = Wall
symbol o = Target
symbol * = Rock Target

[ > Player | Rock ] -> [ > Player | > Rock ]
[ still Rock ] -> [ down Rock ]
late down [ Rock | no Solid ] -> again

goal some Rock on Target
