// Where things are in the picture. The jar is on the right, so that the first words to leave it are
// the farthest left, and the stream can be read like a line of writing.

pub const width = 1280.0
pub const height = 640.0

pub const spout_x = 1010.0
pub const spout_y = 262.0

// The rim of a raised cup.
pub const cups_y = 388.0
pub const floor_y = 596.0

pub fn x_at(distance: Int) -> F64 { spout_x - F64(distance) }
