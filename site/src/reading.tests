import ./helpers { at }
import ./probes
import ./trace { Ending }
import ./vector { Vector }

fn needle(degrees: F64) -> Reading { :needle(degrees.to_radians()) }

fn stream(ending: Ending, degrees: F64, height: F64 = 0.0) -> Trace {
  end = Vector.polar(degrees.to_radians(), world.planet_radius + height)
  Trace { points: [at(4.0, 0.0), end], ending }
}

test "needles differ by the shorter way round" {
  expect misfit(needle(10.0), needle(55.0)) == 45_000
  expect misfit(needle(170.0), needle(-170.0)) == 20_000
  expect misfit(needle(90.0), needle(-90.0)) == 180_000
}

test "a needle at rest matches only another at rest" {
  expect misfit(:needle(none), :needle(none)) == 0
  expect misfit(:needle(none), needle(0.0)) == 180_000
  expect misfit(needle(0.0), :needle(none)) == 180_000
}

test "a puff is as far off as the worse of its two auroras" {
  real = Reading.streams(stream(:landed, 10.0), stream(:landed, 175.0))
  expect misfit(real, :streams(stream(:landed, 40.0), stream(:landed, -175.0))) == 30_000
  expect misfit(real, :streams(stream(:landed, 12.0), stream(:landed, -175.0))) == 10_000
}

test "any two streams differ by where they end, and by at least 3° if it's in different ways" {
  for real in Ending.all {
    for yours in Ending.all {
      near = stream_misfit(stream(real, 10.0), stream(yours, 11.0))
      expect near == if real == yours { 1000 } else { 3000 }
      expect stream_misfit(stream(real, 10.0), stream(yours, 13.5)) == 3500

      // A height of one radius is 57.296°, and with 40° round the planet that makes 69.877°.
      expect stream_misfit(stream(real, 170.0), stream(yours, -150.0, height: 3.1)) == 69_877
      expect stream_misfit(stream(real, 0.0), stream(yours, 179.0, height: 3.1)) == 180_000
    }
  }
}

test "streams that fade on one bearing differ by their heights" {
  // A tenth of the radius is 5.73 degrees along the ground.
  expect stream_misfit(stream(:faded, 0.0, height: 1.0), stream(:faded, 0.0, height: 1.31)) == 5730
}

test "one of a puff's streams lands over the south pole, and the other over the north" {
  probe = probes.Probe { name: probes.Name { kind: :puff, number: 0 }, at: at(4.0, 0.0) }
  reading = take_reading(helpers.field_of([helpers.magnet(0, 0, :up)]), :probe(probe))
  :streams(along, against) = reading else panic("a puff has streams")
  expect along.points[0] == probe.at and along.end().distance_to(at(2.3894, 1.975)) < 0.005
  expect against.points[0] == probe.at and against.end().distance_to(at(2.3894, -1.975)) < 0.005
}

test "a curtain with no glow matches only another with none" {
  dark = Reading.curtain(Curtain { glows: List.filled(72, none) })
  lit = Reading.curtain(Curtain.of(helpers.field_of([helpers.magnet(0, 0, :up)])))
  expect misfit(dark, dark) == 0 and misfit(dark, lit) == 180_000 and misfit(lit, dark) == 180_000
}
