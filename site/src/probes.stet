// Puffs and compasses: their names, and where they may go.
import ./vector { Vector }
import ./world

pub table Kind | title: Str | supply: Int {
  puff         | "Puff"     | 8
  compass      | "Compass"  | 5
}

// Puffs are numbered and compasses are lettered, so that a tag by itself says which one is meant.
pub data Name { kind: Kind, number: Int } where 0 <= number < kind.supply

pub fn Name.tag(self) -> Text {
  match @kind {
    :puff => "{@number + 1}"
    :compass => "{Char(u8('A') + u8(@number))}"
  }
}

pub fn Name.title(self) -> Text { "{@kind.title} {@tag()}" }

pub data Probe { name: Name, at: Vector }

// A probe keeps this far from the ground and from the edge, so that all of it can be seen.
const margin = 0.4

pub fn within_sky(point: Vector) -> Vector {
  lowest = world.planet_radius + margin
  if point.length() < lowest { return Vector.polar(point.angle(), lowest) }

  reach = world.sky_reach - margin
  Vector { x: point.x.clamp(-reach, reach), y: point.y.clamp(-reach, reach) }
}

// Some points round the planet, for placing a probe without a pointer.
pub const orbit: List<Vector> = List.filled_by(24, i => Vector.polar(F64(i * 15).to_radians(), 4.2))
