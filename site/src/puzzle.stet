// Which magnets a mystery planet hides. A level and a number always give the same ones, so that a
// planet can be shared by its address.
import random
import ./grid { Heading, Spot, all_spots }
import ./magnets { Magnet, Magnets }

// How many magnets are hidden.
pub type Level = Int where 1 <= it <= 4
pub const levels: List<Level> = [1, 2, 3, 4]

pub const planet_count = 9999
pub type PlanetNumber = Int where 1 <= it <= planet_count

pub data Puzzle { level: Level, number: PlanetNumber }

// The second planet starts with its magnets in a row.
pub fn Puzzle.starting_guess(self) -> Magnets {
  columns: List<grid.Coordinate> = [0, -1, 1, -2]
  Magnets.of(columns[..@level].map(x => Magnet { spot: Spot { x, y: 0 }, heading: :up }))
}

pub fn Puzzle.hidden(self) -> Magnets {
  var rng = random.stream(@number, @level), spots = all_spots
  rng.shuffle(edit spots)

  var hidden = Magnets.of([])
  for spot in spots {
    magnet = Magnet { spot, heading: Heading.right.turned(rng.below(8)) }
    is_fair = is_clear_of(hidden, spot) and not @starting_guess().all.has(magnet)
    if is_fair and hidden.all.size < @level { hidden.add(magnet) }
  }

  hidden
}

// Hidden magnets are never neighbors, since from the sky those look too much like a single one.
fn is_clear_of(magnets: Magnets, spot: Spot) -> Bool {
  magnets.all.all(magnet => magnet.spot.position().distance_to(spot.position()) >= 2.0)
}
