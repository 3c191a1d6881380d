// A *side* is one of the two captures that `growth` compares. It's a number, since it indexes pairs
// and chooses the bits of a tally.
pub type Side = Int where 0 <= it < side_count

pub const side_count = 2
pub const before_side: Side = 0
pub const after_side: Side = 1
