import ./helpers { at, curtain_of, field_of, magnet }
import ./magnets { Magnet }
import ./trace { Way }

fn bearings_where(curtain: Curtain, is_wanted: fn(Glow?) -> Bool) -> List<Int> {
  var bearings = List<Int>()
  for place, glow in curtain.glows {
    if is_wanted(glow) { bearings.push(place * 5) }
  }

  bearings
}

// In degrees, clockwise from 12 o'clock.
fn cross_bearings(curtain: Curtain) -> List<F64> {
  expect curtain.crosses().all(it => it.length().is_near(3.1, 1e-9))
  curtain.crosses().map(it => it.x.atan2(-it.y).to_degrees().round_to(3).floor_mod(360.0)).sorted()
}

fn dark_at(places: [Int]) -> Curtain {
  Curtain { glows: List.filled_by(72, place => if places.has(place) { none } else { some(1) }) }
}

// Its poles are 0.74 and 1.46 under the ground there, and 1 / 0.74 - 1 / 1.46 is 0.666419845.
test "a north pole close below makes a narrow pink peak, with low green everywhere else" {
  curtain = curtain_of([magnet(0, 2, :down)])
  expect curtain.glow(36) == 666_419_845
  expect bearings_where(curtain, it => (it else 0) > 0)
    == [160, 165, 170, 175, 180, 185, 190, 195, 200]
  expect bearings_where(curtain, it => -90_000_000 < (it else 0) < 0).size == 72 - 9
}

test "where a strong field runs along the ground, there's no glow and no cross" {
  curtain = curtain_of([magnet(0, 0, :up)])
  expect bearings_where(curtain, it => it == 0) == [90, 270] and curtain.crosses() == []
  expect bearings_where(curtain, it => (it else 0) < 0) == List.filled_by(35, i => 95 + i * 5)
}

test "a run of weak places has no glow, and one cross at its middle" {
  curtain = curtain_of([magnet(0, -2, :down_left), magnet(-1, 0, :up)])
  expect bearings_where(curtain, it => it is none) == [105, 110, 115, 120, 125]
  expect curtain.glow(23) == 0 and cross_bearings(curtain) == [115.0]
}

test "a run that passes 12 o'clock is still one run" {
  curtain = curtain_of([magnet(1, 1, :up), magnet(-1, 1, :down_left)])
  expect bearings_where(curtain, it => it is none)
    == [0, 5, 10, 15, 20, 25, 335, 340, 345, 350, 355]
  expect cross_bearings(curtain) == [0.0]
}

test "runs of every length, anywhere, have their crosses at their middles" {
  expect cross_bearings(dark_at([0, 2, 3, 70])) == [0.0, 12.5, 350.0]
  for length in 1..72 {
    for first in 0..72 {
      curtain = dark_at(List.filled_by(length, i => (first + i) % 72))
      expect cross_bearings(curtain) == [(F64(first * 2 + length - 1) * 2.5).floor_mod(360.0)]
    }
  }

  expect dark_at(List.filled_by(72, i => i)).crosses().size == 1
}

// The streams start a hair above the place. One step may bend by 6°, so a stream that's flatter
// than that can skim the ground without landing.
test "each place glows in the color of a stream that lands there" (magnets: [Magnet; 4]) {
  field = field_of(magnets)
  curtain = Curtain.of(field)
  for place in 0..72 {
    bearing = F64(place * 5).to_radians()
    ground = at(bearing.sin(), -bearing.cos()) * 3.1
    landing = Way.all.filter(way => {
      stream = trace.follow(field, ground * 1.000_001, way, :ground)
      stream.ending == :landed and stream.end().distance_to(ground) < 0.001
    })

    // A pink stream goes against the field.
    glow = curtain.glow(place)
    is_steep = F64(glow.abs()) * 1e-9 > 0.1 * field.at(ground).length()
    if glow != 0 and (is_steep or landing != []) {
      expect landing == [if glow > 0 { Way.against } else { Way.along }]
    }
  }
}

test "the same magnets give the same curtain, in any order" (wanted: [Magnet; 4]) {
  placed = magnets.Magnets.of(wanted).all
  expect curtain_of(placed) == curtain_of(placed.reversed())
}
