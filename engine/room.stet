// Counts the sets of cells that a try can hold at once, so that `Game.new` can pay for them. Each
// CellSet or plane that a Finder or matches.stet makes has a line here.
import ./cell_set { cell_set_price }
import ./grid { Cells }
import ./memory { Price }

pub type Sets = Int where 0 <= it <= 16

const taken = 1     // The cells that matches have taken.
const stops = 1     // The Stops of one row's Places.
const followed = 1  // This and the next two are the planes of one row's Shortlist.
const all_heads = 1
const changing_heads = 1
const sees = 1  // The plane that a sweep works in. Only one sweep runs at a time.

// Nothing uses this one, but without it a game would be accepted under a limit that refuses it now.
const spare = 1

// What it takes to tell whether a row with a gap is found, which never asks what would change.
pub const sets_to_find: Sets = stops + followed + all_heads + sees

// Returns what it takes to rewrite one or two rows a place at a time, if so many have a gap.
pub fn sets_to_rewrite(gap_count: Int) -> Sets {
  proved require 0 <= gap_count <= 2

  taken + gap_count * (stops + followed + all_heads + changing_heads) + sees + spare
}

// A plane is never larger than a CellSet.
pub fn sets_price(count: Sets, cell_count: Cells) -> Price { count * cell_set_price(cell_count) }
