import ./helpers { at, magnet, probes_at }
import ./magnets { Magnet, Magnets }
import ./probes { Kind }
import ./sources { Sources }

// One probe is at (5.5, 0), on the axis of every magnet that's used here.
fn say(hidden: Magnet, guess: Magnet, kind: Kind) -> Message {
  sources = probes_at([(kind, 5.5, 0.0)])
  progress(comparison.compare(Magnets.of([hidden]), Magnets.of([guess]), sources))
}

test "a dead compass is explained, whichever planet it's on" {
  (near, far) = (magnet(2, 0, :right), magnet(-2, 0, :right))
  expect say(near, far, :compass).detail
    == "Worst fit: Compass A feels a field on the mystery planet, but not on yours."
  expect say(far, near, :compass).detail
    == "Worst fit: Compass A feels a field on your planet, but not on the mystery one."
}

// Both streams fade at once on yours. The green one ends 0.5 from there, and the pink one 2.4.
test "a stream that ends another way is explained" {
  expect say(magnet(2, 0, :right), magnet(-2, 0, :right), :puff).detail
    == "Worst fit: Puff 1's pink stream lands on the mystery planet, but fades out on yours."
}

test "a lone observation that fits is said to" {
  expect say(magnet(2, 0, :left), magnet(2, 0, :left), :puff).headline
    == "Your one observation fits."
}

test "the storm's misfit is given with the hour where it's largest" {
  var sources = Sources()
  sources.switch_storm()
  for (hidden, ending) in [
    (magnet(0, 2, :down), "144° off, most of all at 6 o'clock."),
    (magnet(0, -2, :up), "120° off, most of all at 12 o'clock."),
  ] {
    comparison = comparison.compare(Magnets.of([hidden]), Magnets.of([magnet(0, 0, :up)]), sources)
    expect progress(comparison).detail == "Worst fit: The storm is {ending}"
  }
}
