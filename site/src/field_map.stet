// The whole field, as lines that leave no part of it undrawn.
import ./field { Field }
import ./trace { Trace }
import ./vector { Vector }

// The sky is covered by a lattice of points this far apart, where lines may start.
const spacing = 0.2
const lattice_reach = 29

// No line starts within this many lattice steps of another.
const clearance = 2

// Both halves start at the same point.
pub data FieldLine { against: Trace, along: Trace }

// `dead_points` are the lattice's points where the field is too weak to follow.
pub data FieldMap { field: Field, lines: List<FieldLine>, dead_points: List<Vector> }

type Cell = (Int, Int)

fn center_of(cell: Cell) -> Vector { Vector { x: F64(cell.0), y: F64(cell.1) } * spacing }

fn cell_of(point: Vector) -> Cell {
  ((point.x / spacing).round().to_int_clamped(), (point.y / spacing).round().to_int_clamped())
}

// Lines crowd together as the field grows stronger. So those in the weak parts are drawn first, and
// the strong parts then need few of their own.
pub fn FieldMap.of(field: Field) -> FieldMap {
  claim identical(result.field, field)

  // No point of the lattice is left out, right up to its corners, a fifth of a step from the edge.
  claim every x in -29..=29 {
    every y in -29..=29 { is_shown(field, result.lines, result.dead_points, (x, y)) }
  }

  // Nothing is drawn that isn't this field's.
  claim every point in result.dead_points { field.is_too_weak(point) }
  claim every line in result.lines { is_line_of(field, line) }

  var lines = List<FieldLine>(), dead_points = List<Vector>(), crossed = Set<Cell>()
  cells = lattice().sorted_by(cell => field.at(center_of(cell)).length())
  for done, cell in cells {
    invariant every passed in cells[..done] { is_shown(field, lines, dead_points, passed) }
    invariant every it in crossed {
      any line in lines { crosses(line, it) }
    }

    start = center_of(cell)
    if field.is_too_weak(start) {
      dead_points.push(start)
    } else if not is_near_any(cell, crossed) {
      against = trace.follow(field, start, :against, :pole)
      along = trace.follow(field, start, :along, :pole)
      for point in against.points + along.points {
        invariant every it in crossed {
          crosses(FieldLine { against, along }, it) or any line in lines { crosses(line, it) }
        }

        crossed.add(cell_of(point))
      }

      lines.push(FieldLine { against, along })
    }
  }

  FieldMap { field, lines, dead_points }
}

// A point is dotted if the field is too weak there. Otherwise a line starts at it, or crosses a
// cell that's no more than two away.
spec fn is_shown(field: Field, lines: [FieldLine], dead_points: [Vector], cell: Cell) -> Bool {
  if field.is_too_weak(center_of(cell)) {
    any point in dead_points { identical(point, center_of(cell)) }
  } else {
    any line in lines {
      identical(line.along.points[0], center_of(cell))
        or any near: Cell { are_near(cell, near) and crosses(line, near) }
    }
  }
}

spec fn are_near(a: Cell, b: Cell) -> Bool { -2 <= a.0 - b.0 <= 2 and -2 <= a.1 - b.1 <= 2 }

spec fn crosses(line: FieldLine, cell: Cell) -> Bool {
  any point in line.against.points + line.along.points { cell_of(point) == cell }
}

spec fn is_line_of(field: Field, line: FieldLine) -> Bool {
  identical(line.along, trace.follow(field, line.along.points[0], :along, :pole))
    and identical(line.against, trace.follow(field, line.along.points[0], :against, :pole))
}

fn lattice() -> List<Cell> {
  claim every x in -29..=29 {
    every y in -29..=29 { result.has((x, y)) }
  }

  var cells = List<Cell>()
  for y in -lattice_reach..=lattice_reach {
    for x in -lattice_reach..=lattice_reach {
      invariant every row in -lattice_reach..y {
        every column in -29..=29 { cells.has((column, row)) }
      }

      invariant every column in -lattice_reach..x { cells.has((column, y)) }

      cells.push((x, y))
    }
  }

  cells
}

fn is_near_any(cell: Cell, crossed: Set<Cell>) -> Bool {
  claim if result {
    any near in crossed { are_near(cell, near) }
  }

  for y in -clearance..=clearance {
    for x in -clearance..=clearance {
      if crossed.has((cell.0 + x, cell.1 + y)) { return true }
    }
  }

  false
}
