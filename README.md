# gridrules

Compiles picture-like rewrite rules for turn-based puzzle games into bitboard operations.
