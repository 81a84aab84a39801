// The points that a magnet can occupy, and the directions that it can face.
import math { tau }
import ./vector { Vector }

pub type Coordinate = Int where -2 <= it <= 2

// The grid is five points square, without the corners, which would be too near the surface.
pub data Spot { x: Coordinate, y: Coordinate } where x.abs() + y.abs() < 4

pub const all_spots: List<Spot> = list_spots()

fn list_spots() -> List<Spot> {
  var spots = List<Spot>()
  for y in -2..=2 {
    for x in -2..=2 {
      if spot_at(x, y) is some(spot) { spots.push(spot) }
    }
  }

  spots
}

pub fn spot_at(x: Int, y: Int) -> Spot? {
  if not (-2 <= x <= 2 and -2 <= y <= 2) or x.abs() + y.abs() >= 4 { return none }
  Spot { x, y }
}

pub fn Spot.position(self) -> Vector { Vector { x: F64(@x), y: F64(@y) } }

// Where a magnet's north pole points. The rows go clockwise, as angles do.
pub table Heading | words: Str {
  right           | "right"
  down_right      | "down and right"
  down            | "down"
  down_left       | "down and left"
  left            | "left"
  up_left         | "up and left"
  up              | "up"
  up_right        | "up and right"
}

const eighth_turn = tau / 8.0

pub fn Heading.angle(self) -> F64 { F64(Int(self)) * eighth_turn }

// Turns clockwise by this many eighths of a circle, or the other way if it's negative.
pub fn Heading.turned(self, eighths: Int) -> Heading {
  claim (Int(self) + eighths - Int(result)) % 8 == 0

  Heading.all[(Int(self) + eighths.floor_mod(8)) % 8]
}

pub fn Heading.nearest(direction: Vector) -> Heading {
  Heading.right.turned((direction.angle() / eighth_turn).round().to_int_clamped(-4, 4))
}

expect all_spots.size == 21
expect spot_at(2, 2) is none and spot_at(3, 0) is none and spot_at(-2, 1) is not none
expect Heading.all.size == 8
expect Heading.up.turned(2) == :right and Heading.right.turned(-1) == :up_right
expect Heading.nearest(Vector { x: -5.0, y: -0.1 }) == :left
expect Heading.nearest(Vector { x: 1.0, y: 0.9 }) == :down_right
