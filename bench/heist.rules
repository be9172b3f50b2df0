// A game that acts at a distance: hold the doors open, cover the targets, and keep out of sight.
layer Target Switch Doorway In Out
layer Player Crate Wall Door Eye
group Solid = Player Crate Wall Door Eye
player Player

symbol # = Wall
symbol @ = Player
symbol $ = Crate
symbol E = Eye
symbol D = Doorway Door
symbol o = Target
symbol s = Switch
symbol ( = In
symbol ) = Out

[ > Player | Crate ] -> [ > Player | > Crate ]

// A teleporter.
late [ Player In ] [ Out no Solid ] -> [ In ] [ Out Player ]

// The doors shut, unless a crate is on a switch.
late [ Doorway no Solid ] -> [ Doorway Door ]
late [ Switch Crate ] [ Door ] -> [ Switch Crate ] [ ]

// A line of sight.
late [ Eye | ... no Solid | Player ] -> cancel

goal all Target on Crate
