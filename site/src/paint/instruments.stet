// The puffs and compasses themselves.
import browser
import math { tau }
import ../probes { Probe }
import ../vector { Vector }
import ./shapes { Color, Pen, circle, disc, glow, placed, polygon, ring, scatter, write }

pub const dial_radius = 0.4

pub fn puff(pen: Pen, probe: Probe, is_dead: Bool, age: F64) {
  glow(pen, probe.at, 0.1, 0.65, :white, 0.4)
  if age < 1.0 { burst(pen, probe.at, age) }
  tag(pen, probe, if is_dead { beside(probe) } else { probe.at }, Color.white.with(1.0))
}

fn burst(pen: Pen, center: Vector, age: F64) {
  spread = 1.0 - (1.0 - age).powi(3)
  pen.begin_path()
  for spark in 1..=48 {
    offset = Vector.polar(scatter(spark) * tau, spread * (0.3 + 0.8 * scatter(spark + 99)))
    circle(pen, center + offset, 0.035)
  }

  pen.fill_style = Color.white.with(1.0 - age)
  pen.fill()
}

pub fn compass(pen: Pen, probe: Probe, needle: F64?, age: F64) {
  disc(pen, probe.at, dial_radius, "#14173a")
  ring(pen, probe.at, dial_radius, "#aab2e0", 0.04)
  if needle is some(angle) {
    // A needle that has just been put down swings a few times before it settles.
    swing = 1.2 * (-4.0 * age).exp() * (14.0 * age).cos()
    placed(pen, probe.at, angle + swing, () => {
      polygon(pen, [(0.0, -0.12), (0.37, 0.0), (0.0, 0.12)], Color.north.with(1.0))
      polygon(pen, [(0.0, -0.12), (-0.37, 0.0), (0.0, 0.12)], Color.white.with(0.9))
    })

    disc(pen, probe.at, 0.035, Color.night.with(1.0))
  }

  tag(pen, probe, beside(probe), "#aab2e0")
}

pub fn selection(pen: Pen, probe: Probe) {
  radius = if probe.name.kind == :compass { dial_radius + 0.1 } else { 0.31 }
  ring(pen, probe.at, radius, Color.white.with(0.9), 0.04)
}

fn tag(pen: Pen, probe: Probe, at: Vector, color: Str) {
  disc(pen, at, 0.2, color)
  write(pen, probe.name.tag(), at, 0.28, Color.night.with(1.0))
}

// This is on the side that's toward the middle, so that a tag there is never cut off.
fn beside(probe: Probe) -> Vector {
  probe.at - Vector { x: 0.38.copysign(probe.at.x), y: 0.38.copysign(probe.at.y) }
}
