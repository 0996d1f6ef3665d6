// The sizes of what's drawn over the pictures, in the stage's units. The views draw by these, and
// the scene finds room by them.

pub const label_height = 18.0

pub fn label_width(characters: Int) -> F64 { 8.0 + 7.0 * F64(characters) }

// A badge is a disc, with a crown or rings on it.
pub const badge_radius = 11.0

// A clip's length lies across its seam.
pub const clip_length = 28.0
pub const clip_thickness = 14.0

// A tag is no larger than a handle's reach, so that tags don't hide each other.
pub const tag_width = 26.0
pub const tag_height = 28.0

// The line round a badge or a clip, half of which lies outside it. A tag's is a little finer.
pub const outline_width = 1.0
