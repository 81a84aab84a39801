// When things happened, so that each frame can be drawn from the time alone.
import ./magnets { Magnet }
import ./probes { Name }
import ./vector { Vector, turn_between }

// By this age, in seconds, every entrance has played out.
const settled = 60.0

// Where a magnet is drawn, which lags a moment behind where it is.
pub data Pose { at: Vector, angle: F64 }

pub fn Pose.of(magnet: Magnet) -> Pose {
  Pose { at: magnet.spot.position(), angle: magnet.heading.angle() }
}

pub type Timing {
  pub readonly now: F64 = 0.0,
  pub readonly poses: List<Pose> = [],
  is_still: Bool = false,
  revealed_at: F64? = none,
  releases: Map<Name, F64> = Map(),
}

// A round that's taken up again may have been revealed already.
pub fn Timing.new(is_revealed: Bool) -> Timing {
  Timing { revealed_at: if is_revealed { 0.0 } else { none } }
}

// For someone who has asked for less motion, time stands still and everything is already settled.
pub fn Timing.advance(edit self, seconds: F64, is_still: Bool) {
  @is_still = is_still
  if not is_still { @now += seconds }
}

pub fn Timing.glide(edit self, magnets: [Magnet], seconds: F64) {
  if @is_still or @poses.size != magnets.size { @poses = magnets.map(Pose.of) }

  share = 1.0 - (-24.0 * seconds).exp()
  for i, magnet in magnets {
    (goal, now) = (Pose.of(magnet), @poses[i])
    @poses[i] = Pose {
      at: now.at + (goal.at - now.at) * share,
      angle: now.angle + turn_between(now.angle, goal.angle) * share,
    }
  }
}

pub fn Timing.note_release(edit self, name: Name) { @releases[name] = @now }

pub fn Timing.note_reveal(edit self) { @revealed_at = @now }

// Goes smoothly from 0 to 1 in the given number of seconds after the reveal.
pub fn Timing.reveal_progress(self, seconds: F64) -> F64 {
  share = min(@since(@revealed_at else return 0.0) / seconds, 1.0)
  share * share * (3.0 - 2.0 * share)
}

// The opening probes were released at time 0.
pub fn Timing.age_of(self, name: Name) -> F64 { @since(@releases.get(name) else 0.0) }

fn Timing.since(self, time: F64) -> F64 {
  if @is_still { settled } else { @now - time }
}
