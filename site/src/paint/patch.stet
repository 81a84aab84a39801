// The part of the picture that something covers.
import ../vector { Vector }
import ../world { sky_reach }

// It's all that lies within `padding` of a box, so with no box it's a disc.
pub data Patch { middle: Vector, half_size: Vector = Vector {}, padding: F64 = 0.0 }

pub fn Patch.overlaps(self, other: Patch) -> Bool {
  gap = Vector {
    x: max((@middle.x - other.middle.x).abs() - @half_size.x - other.half_size.x, 0.0),
    y: max((@middle.y - other.middle.y).abs() - @half_size.y - other.half_size.y, 0.0),
  }

  gap.length() <= @padding + other.padding
}

pub fn Patch.clashes(self, others: [Patch]) -> Size {
  claim (result == 0) == every other in others { not @overlaps(other) }

  others.count(other => @overlaps(other))
}

// Something that all but touches the edge looks cut off too.
pub fn Patch.is_cut_off(self) -> Bool {
  max(@middle.x.abs() + @half_size.x, @middle.y.abs() + @half_size.y) + @padding > sky_reach - 0.04
}

const square = Patch { middle: Vector {}, half_size: Vector { x: 1.0, y: 1.0 } }

expect square.overlaps(Patch { ..square, middle: Vector { x: -1.9, y: 1.9 } })
expect not square.overlaps(Patch { ..square, middle: Vector { y: -2.1 } })
expect square.overlaps(Patch { middle: Vector { x: 4.0, y: 5.0 }, padding: 5.1 })
expect not square.overlaps(Patch { middle: Vector { x: 4.0, y: 5.0 }, padding: 4.9 })
expect Patch { ..square, middle: Vector { y: -5.0 } }.is_cut_off() and not square.is_cut_off()
