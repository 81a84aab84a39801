// How much of each observation the planets show, and whether it can be pressed. The bars and the
// words go by the comparison itself.
import ./comparison { Comparison, Observation }
import ./probes { Name }
import ./reading { Reading }
import ./sources { Source }
import ./storm { Curtain }
import ./world { Side }

pub type Extent = in_full | dot_only | left_out

// `just_one` is the probe that's being looked at alone, if there is one, and `marked` is the one
// that the marker is on.
fn extent_of(source: Source, just_one: Name?, marked: Name?) -> Extent {
  :probe(probe) = source else return :in_full
  if just_one is none or just_one == probe.name { return :in_full }
  if marked != probe.name { return :left_out }
  if probe.name.kind == :puff { :dot_only } else { :in_full }
}

pub data Sighting { observation: Observation, extent: Extent }

pub type Sight {
  // These are all that aren't left out, with the oldest first.
  pub readonly shown: List<Sighting>,
  // The marker is on this one.
  pub readonly worst: Sighting?,
}
  // A visitor can always see what the marker points to.
  claim if @worst is some(marked) {
    any it in @shown { identical(it, marked) }
  }

pub fn Sight.of(comparison: Comparison, just_one: Name?) -> Sight {
  spec marked_name = comparison.worst()?.probe()?.name
  spec observations = result.shown.map(it => it.observation)
  claim if just_one is none { identical(observations, comparison.observations) }
  claim if just_one is some(name) {
    identical(observations, comparison.observations.filter(it => {
      it.source is :storm or it.probe()?.name == name or it.probe()?.name == marked_name
    }))
  }

  // No other puff has its streams drawn, and all else that shows is in full.
  claim every it in result.shown {
    name = it.observation.probe()?.name
    is_other_puff = just_one is not none and name?.kind == :puff and name != just_one
    it.extent == if is_other_puff { :dot_only } else { :in_full }
  }

  claim identical(result.worst?.observation, comparison.worst())

  // Looking at one probe never takes the marker away, or sends it to something that fits better.
  // This follows from the claim above and those of `Comparison.worst`. It stays because it states
  // SPEC.md's rule without that function, and so would still hold the marker to it if those
  // changed.
  claim every other in comparison.observations {
    result.worst is some(marked) and other.misfit <= marked.observation.misfit
  }

  worst = comparison.worst()
  marked = worst?.probe()?.name
  shown = comparison.observations.filter(it => extent_of(it.source, just_one, marked) != :left_out)
  Sight {
    shown: shown.map(it => sighting(it, just_one, marked)),
    worst: worst.map(it => sighting(it, just_one, marked)),
  }
}

fn sighting(take observation: Observation, just_one: Name?, marked: Name?) -> Sighting {
  Sighting { extent: extent_of(observation.source, just_one, marked), observation }
}

// Any probe that shows can be pressed, even if it's only a dot.
pub fn Sight.can_press(self, name: Name) -> Bool {
  @shown.any(it => it.observation.probe()?.name == name)
}

// While "Just one" is on, no probe can be pressed but that one and the marked one.
pub proof fn only_two_can_be_pressed(comparison: Comparison, just_one: Name, name: Name) {
  claim if Sight.of(comparison, just_one) returns sight {
    not sight.can_press(name) or name == just_one or name == comparison.worst()?.probe()?.name
  }
}

// There's none while the storm is off.
pub fn Sight.curtain_on(self, side: Side) -> Curtain? {
  claim (result is none)
    == every it in @shown { it.observation.reading_on(side) is not :curtain(_) }
  claim if result is some(curtain) {
    any it in @shown {
      identical(it.observation.reading_on(side), Reading.curtain(curtain))
    }
  }

  for it in @shown {
    if it.observation.reading_on(side) is :curtain(curtain) { return curtain }
  }

  none
}
