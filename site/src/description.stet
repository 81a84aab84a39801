// What each canvas shows, in words, for a screen reader.
import ./comparison { Comparison }
import ./grid { Spot }
import ./magnets { Magnet, Magnets }
import ./reading { Reading }
import ./round { Round }
import ./storm { Curtain }
import ./trace { Trace }
import ./words { hour }
import ./world { Side }

pub fn planet(side: Side, round: Round, comparison: Comparison) -> Text {
  inside = match side {
    :yours => "Your planet. {list_magnets(round.bench.guess)}"
    :mystery if round.is_revealed() => "The mystery planet. {list_magnets(round.hidden)}"
    :mystery => "The mystery planet."
      + round.hints.map(spot => " A magnet is buried in {place(spot)}.").join("")
  }

  readings =
    comparison.observations.map(it => " {it.source.title()}: {describe(it.reading_on(side))}.")
  inside + readings.join("")
}

// Before the reveal, the words give away nothing but the readings and the hints. Two rounds that
// share those are described alike, whatever magnets they hide.
pub proof fn keeps_the_secret(side: Side, round: Round, other: Round, comparison: Comparison) {
  require not round.is_revealed() and not other.is_revealed()
  require identical(round.bench, other.bench) and identical(round.hints, other.hints)
  claim planet(side, round, comparison) == planet(side, other, comparison)
  claim words.message(round, comparison) == words.message(other, comparison)
}

fn list_magnets(magnets: Magnets) -> Text {
  magnets.all.map(it => "A magnet is in {magnet(it)}.").join(" ")
}

pub fn magnet(it: Magnet) -> Text { "{place(it.spot)}, facing {it.heading.words}" }

fn place(spot: Spot) -> Text { "column {spot.x + 3}, row {spot.y + 3}" }

fn describe(it: Reading) -> Text {
  match it {
    :needle(none) => "too weak"
    :needle(some(angle)) => "points to {hour(angle)} o'clock"
    :streams(along, against) => "green {ending(along)}, pink {ending(against)}"
    :curtain(curtain) => glows(curtain)
  }
}

fn ending(trace: Trace) -> Text {
  "{words.verb(trace.ending)} at {hour(trace.end().angle())} o'clock"
}

fn glows(curtain: Curtain) -> Text {
  colors = [("pink", 1), ("green", -1)].map(((color, sign)) => {
    place = curtain.strongest(sign) else return "no {color}"
    "strongest {color} at {hour(storm.ground_at(F64(place)).angle())} o'clock"
  })

  (colors + curtain.crosses().map(it => "a cross at {hour(it.angle())} o'clock")).join(", ")
}
