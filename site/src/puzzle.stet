// Which magnets a mystery planet hides. A level and a number always give the same ones, so that a
// planet can be shared by its address.
import random
import ./grid { Heading, Spot, all_spots }
import ./magnets { Magnet, Magnets }

// How many magnets are hidden.
pub type Level = Int where 1 <= it <= 4
pub const levels: List<Level> = [1, 2, 3, 4]

pub const planet_count = 9999
pub type PlanetNumber = Int where 1 <= it <= planet_count

pub data Puzzle { level: Level, number: PlanetNumber }

// The second planet starts with its magnets in a row.
pub fn Puzzle.starting_guess(self) -> Magnets {
  claim result.all.size == @level

  columns: List<grid.Coordinate> = [0, -1, 1, -2]
  Magnets.of(columns[..@level].map(x => Magnet { spot: Spot { x, y: 0 }, heading: :up }))
}

pub fn Puzzle.hidden(self) -> Magnets {
  claim result.all.size == @level
  claim every magnet in result.all { not @starting_guess().all.has(magnet) }
  claim every a in result.all {
    every b in result.all {
      a == b or (a.spot.x - b.spot.x).abs() >= 2 or (a.spot.y - b.spot.y).abs() >= 2
    }
  }

  var rng = random.stream(@number, @level), spots = all_spots
  rng.shuffle(edit spots)

  var hidden = Magnets.of([])
  for done, spot in spots {
    invariant hidden.all.size <= @level
    invariant hidden.all.size == @level or every passed in spots[..done] {
      passed.y == 0 or any magnet in hidden.all { are_close(magnet.spot, passed) }
    }

    magnet = Magnet { spot, heading: Heading.right.turned(rng.below(8)) }
    is_fair = is_clear_of(hidden, spot) and not @starting_guess().all.has(magnet)
    if is_fair and hidden.all.size < @level { hidden.add(magnet) }
  }

  proof four_fit(hidden)
  hidden
}

// The spots can't run out too soon. These four are off the starting row, and are so far apart that
// no magnet is close to two of them. So one of them is still clear until four magnets are hidden.
proof fn four_fit(magnets: Magnets) {
  claim magnets.all.size >= 4
    or any spot in all_spots { spot.y != 0 and is_clear_of(magnets, spot) }

  spec pinwheel = [
    Spot { x: -2, y: -1 },
    Spot { x: 1, y: -2 },
    Spot { x: 2, y: 1 },
    Spot { x: -1, y: 2 },
  ]
  prove magnets.all.size >= 4 or any spot in pinwheel { is_clear_of(magnets, spot) }
}

// Hidden magnets are never neighbors, since from the sky those look too much like a single one.
fn is_clear_of(magnets: Magnets, spot: Spot) -> Bool {
  magnets.all.all(magnet => not are_close(magnet.spot, spot))
}

// Whether two spots are the same, or are neighbors along a row, a column or a diagonal.
fn are_close(a: Spot, b: Spot) -> Bool { (a.x - b.x).abs() <= 1 and (a.y - b.y).abs() <= 1 }
