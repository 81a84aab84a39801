// What the page says about the observations.
import ./comparison { Comparison, Observation }
import ./trace { Ending, Trace, Way }

pub data Message { headline: Text, detail: Text }

pub fn progress(comparison: Comparison) -> Message {
  worst = comparison.worst() else return Message {
    headline: "There's nothing to compare yet.",
    detail: "Release a puff or place a compass in the sky.",
  }

  total = comparison.observations.size
  if comparison.all_fit() {
    return Message {
      headline: if total == 1 {
        "Your one observation fits."
      } else {
        "All {total} observations fit."
      },
      detail: "Test somewhere new to be sure, or reveal the magnets.",
    }
  }

  Message {
    headline: "Your planet fits {comparison.fitting_count()} of {total.with_noun("observation", "observations")}.",
    detail: "Worst fit: {mismatch(worst)}",
  }
}

pub fn mismatch(observation: Observation) -> Text {
  title = observation.probe.name.title()
  if observation.worse_stream() is some((way, real, yours)) {
    return "{title}'s {color_of(way)} {stream_mismatch(real, yours, observation.degrees())}."
  }

  match (observation.real, observation.yours) {
    (:needle(none), :needle(some(_))) =>
      "{title} feels a field on your planet, but not on the mystery one."
    (:needle(some(_)), :needle(none)) =>
      "{title} feels a field on the mystery planet, but not on yours."
    else => "{title}'s needle is {observation.degrees()}° off."
  }
}

fn stream_mismatch(real: Trace, yours: Trace, degrees: Int) -> Text {
  if real.ending != yours.ending {
    return "stream {verb(real.ending)} on the mystery planet, but {verb(yours.ending)} on yours"
  }

  if real.ending == :landed { "aurora is {degrees}° off" } else { "stream ends {degrees}° off" }
}

table color_of(way: Way) -> Str {
  :along   => "green"
  :against => "pink"
}

table verb(ending: Ending) -> Str {
  :landed  => "lands"
  :faded   => "fades out"
  :escaped => "flies off"
}
