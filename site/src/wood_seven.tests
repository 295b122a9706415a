// The colony that most tests visit. It's called natuki, and with nothing dictated it sets tosu,
// pumoka, simano and nupa.
import ./colony { Colony }

pub const wood = Colony { species: :wood, number: 7 }

// The strokes of two of its shapes. The k is the last sign of natuki, without its marks.
pub const k = "top spoke, lower left slant, lower right curve, upper right wall, left floor"
pub const p = "upper right slant, upper left curve, lower left curve, right roof"
