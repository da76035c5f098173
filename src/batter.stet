// The batter on one spot of the griddle.

// Every dosa is made from this many units, which is 90 ml.
pub const ladleful = 9000

// One unit covers a spot to a depth of 0.1 mm.
pub type Units = Int where 0 <= it <= ladleful

// Wet batter holds its shape up to this depth, and runs when it's any deeper.
const standing_depth = 60

pub data Cell {
  wet: Units = 0,
  // The layer that has cooked firm, under the wet batter.
  set: Units = 0,
}

pub fn Cell.depth(self) -> Int { @wet + @set }

// Returns how much wet batter stands higher than this above the iron.
pub fn Cell.wet_above(self, height: Size) -> Units { min(@wet, max(@depth() - height, 0)) }

pub fn Cell.overflow(self) -> Units { @wet_above(standing_depth) }
