// What the page says about the observations, and about how a round ended.
import math { tau }
import ./comparison { Comparison, Observation }
import ./round { Round, Verdict }
import ./trace { Ending, Trace, Way }

pub data Message { headline: Text, detail: Text }

pub fn message(round: Round, comparison: Comparison) -> Message {
  verdict = round.verdict else return progress(comparison)
  total = round.hidden.all.size
  if round.is_solved() { return success(total, round.hints.size) }
  Message {
    headline: "You found {verdict.found} of {total.with_noun("magnet", "magnets")}.",
    detail: "{consolation(verdict)}Outlines in your planet show what's still missing.",
  }
}

const untested = "You haven't tested your planet yet, and the reveal ends this round."
const unmatched = "Your planet doesn't match yet, and the reveal ends this round."

// What a visitor is told before the reveal, if there's a reason to think again.
pub fn reveal_warning(comparison: Comparison) -> Text? {
  claim (result == untested) == comparison.observations.is_empty()

  // Nobody is told that their planet doesn't match, unless an observation shows that.
  claim (result == unmatched) == any it in comparison.observations { not it.fits() }
  claim (result is none) == comparison.all_fit()

  if comparison.observations.is_empty() { return untested }
  if comparison.all_fit() { none } else { unmatched }
}

// What a visitor is told on pressing inside the mystery planet.
pub fn cover_notice(round: Round) -> Text? {
  // Nobody is told that the magnets are hidden once there's a verdict, whether they won or lost.
  claim (result is none) == (round.verdict is not none)

  if round.is_revealed() { return none }
  "The magnets in there are hidden. Tap the sky around the planet to look for them."
}

fn success(total: Int, hints: Int) -> Message {
  magnets = match total {
    1 => "the magnet"
    2 => "both magnets"
    else => "all {total} magnets"
  }

  help = if hints == 0 { "" } else { ", with {hints.with_noun("hint", "hints")}" }
  Message {
    headline: "You found {magnets}{help}!",
    detail: "Move a magnet to watch the whole field change, or try another planet.",
  }
}

fn consolation(verdict: Verdict) -> Text {
  if verdict.all_fitted {
    return "Everything fitted, but a few observations can fit the wrong magnets. "
  }

  if verdict.misturned == 0 { return "" }
  subject = verdict.misturned.with_noun("magnet was", "magnets were")
  "{subject} in the right place but facing the wrong way. "
}

fn progress(comparison: Comparison) -> Message {
  worst = comparison.worst() else return Message {
    headline: "There's nothing to compare yet.",
    detail: "Release a puff or place a compass in the sky.",
  }

  total = comparison.observations.size
  if comparison.all_fit() {
    return Message {
      headline: if total == 1 {
        "Your one observation fits."
      } else {
        "All {total} observations fit."
      },
      detail: "Test somewhere new to be sure, or reveal the magnets.",
    }
  }

  Message {
    headline: "Your planet fits {comparison.fitting_count()} of {total.with_noun("observation", "observations")}.",
    detail: "Worst fit: {mismatch(worst)}",
  }
}

fn mismatch(observation: Observation) -> Text {
  title = observation.source.title()
  if observation.worse_stream() is some((way, real, yours)) {
    return "{title}'s {color_of(way)} {stream_mismatch(real, yours, observation.degrees())}."
  }

  match (observation.real, observation.yours) {
    (:needle(none), :needle(some(_))) =>
      "{title} feels a field on your planet, but not on the mystery one."
    (:needle(some(_)), :needle(none)) =>
      "{title} feels a field on the mystery planet, but not on yours."
    (:curtain(_), :curtain(_)) => {
      place = observation.marked_point()
      "The storm is {observation.degrees()}° off, most of all at {hour(place.angle())} o'clock."
    }
    else => "{title}'s needle is {observation.degrees()}° off."
  }
}

fn stream_mismatch(real: Trace, yours: Trace, degrees: Int) -> Text {
  if real.ending != yours.ending {
    return "stream {verb(real.ending)} on the mystery planet, but {verb(yours.ending)} on yours"
  }

  if real.ending == :landed { "aurora is {degrees}° off" } else { "stream ends {degrees}° off" }
}

table color_of(way: Way) -> Str {
  :along   => "green"
  :against => "pink"
}

pub table verb(ending: Ending) -> Str {
  :landed  => "lands"
  :faded   => "fades out"
  :escaped => "flies off"
}

// An angle of 0 points right, to three o'clock.
pub fn hour(angle: F64) -> Int {
  ((angle / tau * 12.0).round().to_int_clamped(-6, 6) + 2).floor_mod(12) + 1
}
