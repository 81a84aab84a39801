// What both planets show of a comparison. The bars and the words go by the comparison itself.
import ./comparison { Comparison, Observation }
import ./probes { Name }
import ./reading { Reading }
import ./storm { Curtain }
import ./world { Side }

pub type Sight {
  pub readonly observations: List<Observation>,
  // The marker is on this one, which may have been left out of those.
  pub readonly worst: Observation?,
}
  // A visitor can always see what the marker points to.
  claim if @worst is some(marked) { any it in @observations { identical(it, marked) } }

pub fn Sight.of(comparison: Comparison, just_one: Name?) -> Sight {
  claim if just_one is none { identical(result.observations, comparison.observations) }
  claim if just_one is some(name) {
    identical(
      result.observations,
      comparison.observations.filter(it => it.source is :storm or it.probe()?.name == name),
    )
  }

  // Looking at one probe never takes the marker away, or sends it to something that fits better.
  claim identical(result.worst, comparison.worst())
  claim every other in comparison.observations {
    result.worst is some(marked) and other.misfit <= marked.misfit
  }

  showing = comparison.observations.filter(it => it.probe()?.name.is_showing(just_one) else true)
  Sight { observations: showing, worst: comparison.worst() }
}

pub fn Sight.shows(self, observation: Observation) -> Bool {
  @observations.any(it => it.source == observation.source)
}

// There's none while the storm is off.
pub fn Sight.curtain_on(self, side: Side) -> Curtain? {
  claim (result is none) == every it in @observations { it.reading_on(side) is not :curtain(_) }
  claim if result is some(curtain) {
    any it in @observations { identical(it.reading_on(side), Reading.curtain(curtain)) }
  }

  for it in @observations {
    if it.reading_on(side) is :curtain(curtain) { return curtain }
  }

  none
}
