test "every planet hides as many magnets as its level, and none starts out found" {
  for level in levels {
    for number in 1..=planet_count {
      puzzle = Puzzle { level, number }
      (hidden, guess) = (puzzle.hidden().all, puzzle.starting_guess().all)
      expect hidden.size == level and guess.size == level
      expect not hidden.any(magnet => guess.has(magnet))
    }
  }
}

test "planets differ from one another" {
  planets = List.filled_by(100, i => Puzzle { level: 3, number: i + 1 }.hidden().all)
  expect Set.of(planets).size == 100
}

// If this fails, an address that someone has shared now leads to other magnets.
test "every address keeps the magnets that it has always had" {
  var checksum = 0, position = 0
  for level in levels {
    for number in 1..=planet_count {
      position += 1
      for it in Puzzle { level, number }.hidden().all {
        checksum += ((it.spot.x + 2) * 40 + (it.spot.y + 2) * 8 + Int(it.heading)) * position
      }
    }
  }

  expect checksum == 248_915_384_524
}
