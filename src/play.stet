// What a game build reports about one attempt at a level.

// The game's own name for a position, such as a hash of the board. It's only compared.
pub type StateId = Text where 1 <= it.size <= 128
