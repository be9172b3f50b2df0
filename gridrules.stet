// Compiles picture-like rewrite rules for turn-based puzzle games into bitboard operations.
// README.md describes the notation, and the order in which things happen.

pub module

import ./language/definition { Definition }

pub type TextError = definition.TextError

// A game's objects, rules and goal, which can be played on any number of levels.
pub type Rules { definition: Definition }

pub fn Rules.parse(text: Str) -> Rules fails TextError {
  Rules { definition: Definition.parse(text) }
}
