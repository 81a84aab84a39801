import ./field { Field }
import ./grid { Heading, spot_at }
import ./magnets { Magnet, Magnets }
import ./vector { Vector }

pub fn magnet(x: Int, y: Int, heading: Heading) -> Magnet {
  Magnet { spot: spot_at(x, y) else panic("that's off the grid"), heading }
}

pub fn at(x: F64, y: F64) -> Vector { Vector { x, y } }

pub fn field_of(magnets: [Magnet]) -> Field { Field.of(Magnets.of(magnets)) }
