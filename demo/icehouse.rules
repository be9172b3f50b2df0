// Get a crate onto every target. Crates push each other, and slide across ice.
layer Target Ice Thorn
layer Player Crate Wall
group Solid = Player Crate Wall
player Player

symbol # = Wall
symbol @ = Player
symbol $ = Crate
symbol o = Target
symbol ~ = Ice
symbol x = Thorn
symbol * = Crate Target
symbol + = Player Target
symbol % = Crate Ice
symbol & = Player Ice

// A push, which is passed down a line of crates.
[ > Player | Crate ] -> [ > Player | > Crate ]
[ > Crate | Crate ] -> [ > Crate | > Crate ]

// A crate that's pushed onto ice keeps going until it's off the ice, or hits something.
[ > Crate | Ice no Solid ] -> [ | Ice > Crate ]

// A crate flattens a thorn, and the player won't step on one.
late [ Crate Thorn ] -> [ Crate ]
late [ Player Thorn ] -> cancel

goal all Target on Crate
