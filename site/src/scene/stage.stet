// The scene's measurements, in its own units. Its height is 230, and x is 0 at the town.
import ../rules/line { last_mile }

pub const mile_width = 1100.0
pub const line_width = F64(last_mile) * mile_width

// These are the heights at which things stand, from the back of the scene to the front.
pub const horizon = 146.0
pub const loop_rail = 163.0
pub const main_rail = 179.0
pub const lane = 221.0

// How far a siding's loop reaches to each side: first where it's level, and then where it ends.
pub const loop_level = 230.0
pub const loop_end = 410.0
