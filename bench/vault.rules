// A fuller game: cover the targets and clear the gems, and keep away from the guard.
layer Target Ice Pit BeltLeft BeltRight
layer Key
layer Player Crate Gem Magnet GuardLeft GuardRight Door Wall
layer Held
group Load = Crate Gem
group Guard = GuardLeft GuardRight
group Solid = Player Crate Gem Magnet GuardLeft GuardRight Door Wall
player Player

symbol # = Wall
symbol @ = Player
symbol $ = Crate
symbol g = Gem
symbol m = Magnet
symbol G = GuardLeft
symbol D = Door
symbol k = Key
symbol o = Target
symbol ~ = Ice
symbol _ = Pit
symbol < = BeltLeft
symbol > = BeltRight

// A key opens one door.
[ > Player Held | Door ] -> [ > Player | ]

// Pushes and pulls.
[ > Player | Load ] -> [ > Player | > Load ]
+ [ > Load | Load ] -> [ > Load | > Load ]
[ < Player | Magnet ] -> [ < Player | < Magnet ]

// Slides.
[ > Crate | Ice no Solid ] -> [ | Ice > Crate ]
+ [ > Gem | Ice no Solid ] -> [ | Ice > Gem ]

// Belts.
[ BeltLeft still Load ] -> [ BeltLeft left Load ]
[ BeltRight still Load ] -> [ BeltRight right Load ]

// The guard walks to and fro, and steps aside toward a player who's close.
vertical [ still Guard | no Solid | Player ] -> [ > Guard | | Player ]
left [ still GuardLeft | no Solid ] -> [ left GuardLeft | ]
right [ still GuardRight | no Solid ] -> [ right GuardRight | ]
left [ still GuardLeft | Solid ] -> [ right GuardRight | Solid ]
right [ still GuardRight | Solid ] -> [ left GuardLeft | Solid ]
[ > Player | Pit ] -> cancel

// The key follows the player.
late [ Held no Player | Player ] -> [ | Player Held ]
late [ Player Key no Held ] -> [ Player Held ]
late [ Crate Pit ] -> [ ]
late [ Gem Pit ] -> cancel
late [ Gem | Gem | Gem ] -> [ | | ]
late [ Guard | Player ] -> cancel

goal all Target on Crate
goal no Gem
