// The shape of the planet and of the square of sky round it.
import ./vector { Vector }

pub const planet_radius = 3.1

// From the planet's center to each edge of the sky.
pub const sky_reach = 6.0

pub fn is_underground(point: Vector) -> Bool { point.length() <= planet_radius }
pub fn is_beyond_sky(point: Vector) -> Bool { max(point.x.abs(), point.y.abs()) >= sky_reach }

// Which of the two planets is meant.
pub type Side = mystery | yours
