// What both planets show of a comparison. The bars and the words go by the comparison itself.
import ./comparison { Comparison, Observation }
import ./probes { Name }
import ./reading { Reading }
import ./storm { Curtain }
import ./world { Side }

pub type Sight {
  pub readonly observations: List<Observation>,
  // These are all of those but a puff that shows only because it's marked. That has just its dot.
  pub readonly in_full: List<Observation>,
  // The marker is on this one.
  pub readonly worst: Observation?,
}
  // A visitor can always see what the marker points to.
  claim if @worst is some(marked) {
    any it in @observations { identical(it, marked) }
  }

pub fn Sight.of(comparison: Comparison, just_one: Name?) -> Sight {
  claim if just_one is none {
    identical(result.observations, comparison.observations)
      and identical(result.in_full, comparison.observations)
  }

  claim if just_one is some(name) {
    marked = comparison.worst()?.probe()?.name
    identical(result.observations, comparison.observations.filter(it => {
      it.source is :storm or it.probe()?.name == name or it.probe()?.name == marked
    }))
  }

  // No other puff has its streams drawn.
  claim if just_one is some(name) {
    identical(
      result.in_full,
      result.observations.filter(it => it.probe()?.name.kind != :puff or it.probe()?.name == name),
    )
  }

  // Looking at one probe never takes the marker away, or sends it to something that fits better.
  claim identical(result.worst, comparison.worst())
  claim every other in comparison.observations {
    result.worst is some(marked) and other.misfit <= marked.misfit
  }

  marked_probe = comparison.marked_probe()
  observations = comparison.observations.filter(it => {
    it.probe()?.name.is_showing(just_one, marked_probe) else true
  })

  in_full = observations.filter(it => {
    just_one is none or it.probe()?.name == just_one or it.probe()?.name.kind != :puff
  })

  Sight { observations, in_full, worst: comparison.worst() }
}

pub fn Sight.shows_in_full(self, observation: Observation) -> Bool {
  @in_full.any(it => it.source == observation.source)
}

// There's none while the storm is off.
pub fn Sight.curtain_on(self, side: Side) -> Curtain? {
  claim (result is none) == every it in @observations { it.reading_on(side) is not :curtain(_) }
  claim if result is some(curtain) {
    any it in @observations { identical(it.reading_on(side), Reading.curtain(curtain)) }
  }

  for it in @observations {
    if it.reading_on(side) is :curtain(curtain) { return curtain }
  }

  none
}
