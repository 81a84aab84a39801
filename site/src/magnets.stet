// The magnets inside one planet.
import json { Json }
import ./grid { Heading, Spot, all_spots, spot_at }
import ./vector { Vector }

// From a magnet's middle to each pole. Magnets on neighboring spots can't touch, however they turn.
pub const half_length = 0.36

pub data Magnet { spot: Spot, heading: Heading }

pub fn Magnet.north_pole(self) -> Vector {
  @spot.position() + Vector.polar(@heading.angle(), half_length)
}

pub fn Magnet.south_pole(self) -> Vector {
  @spot.position() - Vector.polar(@heading.angle(), half_length)
}

pub type Magnets { pub readonly all: List<Magnet> }
  // No two magnets ever share a spot.
  // allow(slow-guard): the grid has only 21 spots.
  claim every later in 0..@all.size {
    every earlier in 0..later { @all[earlier].spot != @all[later].spot }
  }

pub Magnets is Json

// Any magnet whose spot an earlier one has taken is left out.
pub fn Magnets.of(wanted: [Magnet]) -> Magnets {
  claim if wanted.all_distinct(magnet => magnet.spot) { result.all == wanted }

  var magnets = Magnets { all: [] }
  for magnet in wanted { magnets.add(magnet) }

  magnets
}

pub fn Magnets.at(self, spot: Spot) -> Magnet? {
  claim every magnet in @all { (magnet.spot == spot) == (result == magnet) }
  claim if result is some(magnet) { @all.has(magnet) }

  @all.first_where(magnet => magnet.spot == spot)
}

pub fn Magnets.is_free(self, spot: Spot) -> Bool {
  claim result == every magnet in @all { magnet.spot != spot }

  @all.all(magnet => magnet.spot != spot)
}

// Does nothing if the spot is taken.
pub fn Magnets.add(edit self, magnet: Magnet) {
  claim @all == if old @is_free(magnet.spot) { old @all + [magnet] } else { old @all }

  if @is_free(magnet.spot) { @all.push(magnet) }
}

// Does nothing if the spot is taken.
pub fn Magnets.move(edit self, index: Int, spot: Spot) {
  require 0 <= index < @all.size
  claim @all.size == old @all.size
  claim @all[index].spot == if old @is_free(spot) { spot } else { (old @all)[index].spot }
  claim @all[index].heading == (old @all)[index].heading
  claim every i, magnet in old @all { i == index or @all[i] == magnet }

  if @is_free(spot) { @all[index].spot = spot }
}

pub fn Magnets.face(edit self, index: Int, heading: Heading) {
  require 0 <= index < @all.size
  claim @all.size == old @all.size
  claim @all[index] == Magnet { spot: (old @all)[index].spot, heading }
  claim every i, magnet in old @all { i == index or @all[i] == magnet }

  @all[index].heading = heading
}

pub fn Magnets.turn(edit self, index: Int, eighths: Int) {
  require 0 <= index < @all.size
  claim @all.size == old @all.size
  claim @all[index].spot == (old @all)[index].spot
  claim @all[index].heading == (old @all)[index].heading.turned(eighths)
  claim every i, magnet in old @all { i == index or @all[i] == magnet }

  @face(index, @all[index].heading.turned(eighths))
}

// Moves a magnet as near to a point as the grid and the other magnets allow.
pub fn Magnets.move_near(edit self, index: Int, point: Vector) {
  require 0 <= index < @all.size
  claim @all.size == old @all.size
  claim @all[index].heading == (old @all)[index].heading
  claim every i, magnet in old @all { i == index or @all[i] == magnet }

  open = all_spots.filter(spot => spot == @all[index].spot or @is_free(spot))
  nearest = open.min_by(spot => spot.position().distance_to(point))
  @move(index, nearest else panic("a magnet's own spot is always open to it"))
}

// Moves a magnet to the next free spot in a direction, if there is one, hopping over any others.
pub fn Magnets.hop(edit self, index: Int, across: Int, down: Int) {
  require 0 <= index < @all.size
  claim @all.size == old @all.size
  claim @all[index].heading == (old @all)[index].heading
  claim every i, magnet in old @all { i == index or @all[i] == magnet }

  Spot { x, y } = @all[index].spot
  for distance in 1..=4 {
    spot = spot_at(x + across * distance, y + down * distance) else return
    if @is_free(spot) {
      @move(index, spot)
      return
    }
  }
}
