// Follows a field line from a point, until something stops it.
import ./field { Field }
import ./vector { Vector }
import ./world

const longest_step = 0.1
const most_halvings = 12
pub const most_points = 2000

// The cosine of the sharpest bend that one step may cover, which is about six degrees.
const straight_enough = 0.995

// A trace that comes this near to a pole has reached it.
pub const pole_reach = 0.11

pub table Way | sign: F64 {
  along       | 1.0
  against     | -1.0
}

// What a trace lands on. Particles stop at the ground, but a field line goes on to a pole.
pub type Goal = ground | pole

// A trace has faded if the field became too weak, and has escaped if it left the sky.
pub type Ending = landed | faded | escaped

pub data Trace { points: List<Vector>, ending: Ending } where points.size > 0

pub fn Trace.end(self) -> Vector { @points[@points.size - 1] }

// The angle of its last step.
pub fn Trace.last_heading(self) -> F64 { (@end() - @points[max(@points.size - 2, 0)]).angle() }

pub fn follow(field: Field, start: Vector, way: Way, goal: Goal) -> Trace {
  // A trace never goes on from a point where the field is too weak.
  claim every i in 0..result.points.size - 1 { not field.is_too_weak(result.points[i]) }

  // Nor does it go on once it has landed or left the sky, so no particle passes through the ground.
  claim every i in 0..result.points.size - 1 {
    not has_landed(field, result.points[i], way, goal) and not world.is_beyond_sky(result.points[i])
  }

  // Each point is one step on from the last, in this field and this way.
  claim every i in 1..result.points.size {
    identical(result.points[i], step(field, result.points[i - 1], way, goal))
  }

  // It's marked as faded just when it stops in a weak field without having landed.
  claim (result.ending == :faded)
    == (field.is_too_weak(result.end()) and not has_landed(field, result.end(), way, goal))

  // If it stops for no reason that can be seen, that's because it has run out of points.
  claim if result.ending == :escaped {
    world.is_beyond_sky(result.end()) or result.points.size == most_points
  }

  claim (result.ending == :landed) == has_landed(field, result.end(), way, goal)
  claim identical(result.points[0], start)
  claim result.points.size <= most_points
  claim terminates

  var points: List<Vector> = [start]
  loop {
    decreases most_points - points.size

    point = points[points.size - 1]
    if has_landed(field, point, way, goal) { return Trace { points, ending: :landed } }
    if field.is_too_weak(point) { return Trace { points, ending: :faded } }
    if world.is_beyond_sky(point) or points.size == most_points {
      return Trace { points, ending: :escaped }
    }

    points.push(step(field, point, way, goal))
  }
}

fn has_landed(field: Field, point: Vector, way: Way, goal: Goal) -> Bool {
  claim if goal == :ground { result == world.is_underground(point) }

  match goal {
    :ground => world.is_underground(point)
    :pole => field.poles.any(poles => {
      pole = if way == :along { poles.south } else { poles.north }
      pole.distance_to(point) < pole_reach
    })
  }
}

// The step is shorter where the line bends, so that a trace can't jump over a small dead spot
// between two magnets.
fn step(field: Field, from: Vector, way: Way, goal: Goal) -> Vector {
  first = direction(field, from, way)
  var length = longest_step
  for _ in 0..most_halvings {
    if direction(field, from + first * length, way).dot(first) > straight_enough { break }
    length /= 2.0
  }

  to = advance(field, from, way, length)
  if not is_out_of_bounds(to, goal) { return to }

  // This finds the length that only just crosses the ground or the edge of the sky.
  var short = 0.0
  for _ in 0..20 {
    middle = (short + length) / 2.0
    is_over = is_out_of_bounds(advance(field, from, way, middle), goal)
    if is_over { length = middle } else { short = middle }
  }

  advance(field, from, way, length)
}

// Goes a given distance along the line, by the Runge-Kutta method.
fn advance(field: Field, from: Vector, way: Way, length: F64) -> Vector {
  first = direction(field, from, way)
  second = direction(field, from + first * (length / 2.0), way)
  third = direction(field, from + second * (length / 2.0), way)
  last = direction(field, from + third * length, way)
  from + (first + second * 2.0 + third * 2.0 + last) * (length / 6.0)
}

fn direction(field: Field, point: Vector, way: Way) -> Vector {
  field.at(point).with_length(1.0) * way.sign
}

fn is_out_of_bounds(point: Vector, goal: Goal) -> Bool {
  world.is_beyond_sky(point) or (goal == :ground and world.is_underground(point))
}
