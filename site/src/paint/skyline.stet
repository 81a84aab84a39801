// The top edge of the storm's curtain, which runs smoothly through the heights at its 72 places.
import ../storm { Curtain, Glow, Place, glow_unit, place_count }
import ../vector { Vector }
import ../world { planet_radius }

// There's one scale for every planet. It flattens out, so that a lone magnet at the center is half
// a grid step tall, and no curtain reaches the edge of the picture.
const tallest = 2.85
const glow_at_half_height = 0.34

const rays_to_a_place = 4

// A green ray's height is negative.
pub data Ray { outward: Vector, height: F64 }

// The point that's a given share of the way up.
pub fn Ray.at(self, share: F64) -> Vector { @outward * (planet_radius + @height.abs() * share) }

// They go clockwise from 12 o'clock.
pub fn rays(curtain: Curtain) -> List<Ray> {
  heights = List.filled_by(place_count, place => height_of(curtain.glow(place)))
  List.filled_by(place_count * rays_to_a_place, ray => {
    (place, past) = (ray / rays_to_a_place, F64(ray % rays_to_a_place) / F64(rays_to_a_place))
    Ray {
      outward: Vector.polar(storm.angle_of(F64(place) + past)),
      height: height_between(heights, place, past),
    }
  })
}

pub fn top_at(curtain: Curtain, place: Place) -> Vector {
  Vector.polar(storm.angle_of(F64(place)), planet_radius + height_of(curtain.glow(place)).abs())
}

fn height_of(glow: Glow) -> F64 {
  strength = F64(glow) * glow_unit
  tallest * strength / (strength.abs() + glow_at_half_height)
}

// This is a cubic that stays between its two ends, so it puts no color where there's none.
fn height_between(heights: [F64], place: Int, past: F64) -> F64 {
  around = [-1, 0, 1, 2].map(offset => heights[(place + offset).floor_mod(place_count)])
  rise = around[2] - around[1]
  (first, last) = (slope(around[1] - around[0], rise), slope(rise, around[3] - around[2]))
  bend = (1.0 - past) * (first - rise) - past * (last - rise)
  around[1] + past * (rise + (1.0 - past) * bend)
}

fn slope(before: F64, after: F64) -> F64 {
  if before * after > 0.0 { 2.0 * before * after / (before + after) } else { 0.0 }
}

// An unbroken stretch of one color. Unless it goes all the way round, its ends are on the ground.
pub data Fold { is_pink: Bool, rays: List<Ray> }

pub fn folds(curtain: Curtain) -> List<Fold> {
  all = rays(curtain)
  [true, false].flat_map(is_pink => {
    sign = if is_pink { 1.0 } else { -1.0 }
    lit = all.map(ray => Ray { ..ray, height: max(ray.height * sign, 0.0) })
    start = lit.find_where(ray => ray.height == 0.0) else 0
    stretches(lit[start..] + lit[..=start]).map(it => Fold { is_pink, rays: it })
  })
}

// Cuts a row of rays wherever it touches the ground.
fn stretches(row: [Ray]) -> List<List<Ray>> {
  var found = List<List<Ray>>(), from = 0
  for i, ray in row {
    if ray.height > 0.0 and i < row.size - 1 { continue }
    if i > from + 1 { found.push(row[from..=i]) }
    from = i
  }

  found
}
