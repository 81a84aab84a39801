import ./helpers { at, field_of, magnet }
import ./magnets { Magnet, Magnets }
import ./vector { turn_between }

type Bearing = Int where 0 <= it < 360
type Height = Int where 1 <= it <= 28

fn in_sky(bearing: Bearing, height: Height) -> Vector {
  Vector.polar(F64(bearing).to_radians(), world.planet_radius + F64(height) / 10.0)
}

// In a flat world, the angles that the magnets subtend have the same sum all along a field line.
// That gives a check which shares nothing with the stepping, or with Field.at.
fn subtended(magnets: [Magnet], point: Vector) -> F64 {
  magnets.sum(
    it => turn_between((point - it.south_pole()).angle(), (point - it.north_pole()).angle())
  )
}

test "a trace keeps to one field line, and ends for a reason" (
  wanted: [Magnet; 4],
  count: u8,
  bearing: Bearing,
  height: Height,
  way: Way,
) {
  magnets = Magnets.of(wanted[..1 + Int(count) % 4])
  start = in_sky(bearing, height)
  trace = follow(Field.of(magnets), start, way, :ground)
  for point in trace.points {
    expect subtended(magnets.all, point).is_near(subtended(magnets.all, start), 0.001)
  }

  expect trace.points.size < most_points / 4
  if trace.ending == :landed {
    expect trace.end().length().is_near(world.planet_radius, 1e-6)
  }
}

test "each step is short, goes the way that was asked, and crosses no dead spot" (
  wanted: [Magnet; 4],
  count: u8,
  bearing: Bearing,
  height: Height,
  goal: Goal,
) {
  field = field_of(wanted[..1 + Int(count) % 4])
  for (way, sign) in [(Way.along, 1.0), (Way.against, -1.0)] {
    points = follow(field, in_sky(bearing, height), way, goal).points
    for i in 1..points.size {
      stride = points[i] - points[i - 1]
      expect stride.length() < 0.101 and stride.dot(field.at(points[i - 1])) * sign > 0.0

      // A step may graze the rim of a dead zone, where the field is 0.015. The last may end in one.
      middle = points[i - 1] + stride / 2.0
      expect i == points.size - 1 or field.at(middle).length() > 0.0149
    }
  }
}

test "a trace's last step keeps to the line too, where that bends sharply into the ground" {
  magnets = [magnet(-2, -1, :right), magnet(0, 0, :up_right)]
  start = in_sky(210, 7)
  end = follow(field_of(magnets), start, :along, :ground).end()
  expect subtended(magnets, end).is_near(subtended(magnets, start), 1e-5)
}

test "particles come down where the circle through the poles meets the ground" {
  // That circle has its center at (1.9838, 0), and meets the ground at x = 2.3894.
  field = field_of([magnet(0, 0, :up)])
  along = follow(field, at(4.0, 0.0), :along, :ground)
  against = follow(field, at(4.0, 0.0), :against, :ground)
  expect along.ending == :landed and along.end().distance_to(at(2.3894, 1.975)) < 0.005
  expect against.ending == :landed and against.end().distance_to(at(2.3894, -1.975)) < 0.005
}

test "a trace that heads away from a magnet fades seven steps from it" {
  trace = follow(field_of([magnet(-2, 0, :right)]), at(4.0, 0.0), :along, :ground)
  expect trace.ending == :faded and 4.93 <= trace.end().x <= 5.04
}

test "a trace that's still strong at the edge of the sky escapes there" {
  trace = follow(field_of([magnet(2, 0, :right)]), at(4.0, 0.0), :along, :ground)
  expect trace.ending == :escaped and trace.end().distance_to(at(6.0, 0.0)) < 1e-6
}

test "a trace that starts where the field is too weak goes nowhere" (way: Way) {
  trace = follow(field_of([magnet(0, 0, :up)]), at(5.5, 5.5), way, :ground)
  expect trace == Trace { points: [at(5.5, 5.5)], ending: :faded }
}

test "a trace fades in the dead spot between two north poles" (offset: u8) {
  field = field_of([magnet(-1, 0, :right), magnet(1, 0, :left)])
  trace = follow(field, at(-0.5 + F64(offset) / 1000.0, 0.0), :along, :pole)
  expect trace.ending == :faded and trace.end().length() < 0.01
}

test "a field line goes through the ground to a pole" {
  trace = follow(field_of([magnet(0, 0, :up)]), at(4.0, 0.0), :along, :pole)
  expect trace.ending == :landed and trace.end().distance_to(at(0.0, 0.36)) < pole_reach
}
