// The whole field, as lines that leave no part of it undrawn.
import ./field { Field }
import ./trace { Trace }
import ./vector { Vector }

// The sky is covered by a lattice of points this far apart, where lines may start.
const spacing = 0.2
const lattice_reach = 29

// No line starts within this many lattice steps of another.
const clearance = 2

// Both halves start at the same point.
pub data FieldLine { against: Trace, along: Trace }

// `dead_points` are the lattice's points where the field is too weak to follow.
pub data FieldMap { field: Field, lines: List<FieldLine>, dead_points: List<Vector> }

type Cell = (Int, Int)

fn center_of(cell: Cell) -> Vector { Vector { x: F64(cell.0), y: F64(cell.1) } * spacing }

fn cell_of(point: Vector) -> Cell {
  ((point.x / spacing).round().to_int_clamped(), (point.y / spacing).round().to_int_clamped())
}

// Lines crowd together as the field grows stronger. So those in the weak parts are drawn first, and
// the strong parts then need few of their own.
pub fn FieldMap.of(field: Field) -> FieldMap {
  var lines = List<FieldLine>(), dead_points = List<Vector>(), crossed = Set<Cell>()
  for cell in lattice().sorted_by(cell => field.at(center_of(cell)).length()) {
    start = center_of(cell)
    if field.is_too_weak(start) {
      dead_points.push(start)
    } else if not is_near_any(cell, crossed) {
      against = trace.follow(field, start, :against, :pole)
      along = trace.follow(field, start, :along, :pole)
      for point in against.points + along.points { crossed.add(cell_of(point)) }
      lines.push(FieldLine { against, along })
    }
  }

  FieldMap { field, lines, dead_points }
}

fn lattice() -> List<Cell> {
  var cells = List<Cell>()
  for y in -lattice_reach..=lattice_reach {
    for x in -lattice_reach..=lattice_reach { cells.push((x, y)) }
  }

  cells
}

fn is_near_any(cell: Cell, crossed: Set<Cell>) -> Bool {
  for y in -clearance..=clearance {
    for x in -clearance..=clearance {
      if crossed.has((cell.0 + x, cell.1 + y)) { return true }
    }
  }

  false
}
