import ./grid { Heading, spot_at }
import ./magnets { Magnet }
import ./vector { Vector }

pub fn magnet(x: Int, y: Int, heading: Heading) -> Magnet {
  Magnet { spot: spot_at(x, y) else panic("that's off the grid"), heading }
}

pub fn at(x: F64, y: F64) -> Vector { Vector { x, y } }
