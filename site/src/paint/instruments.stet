// The puffs and compasses themselves.
import browser
import math { tau }
import ../probes { Probe }
import ../vector { Vector }
import ./layout { Tag, tag_radius }
import ./marks { dial_radius, dial_rim }
import ./shapes { Color, Pen, circle, disc, glow, placed, polygon, ring, scatter, write }

pub fn puff(pen: Pen, probe: Probe, age: F64) {
  glow(pen, probe.at, 0.1, 0.65, :white, 0.4)
  if age < 1.0 { burst(pen, probe.at, age) }
}

fn burst(pen: Pen, center: Vector, age: F64) {
  spread = 1.0 - (1.0 - age).powi(3)
  pen.begin_path()
  for spark in 1..=48 {
    offset = Vector.polar(scatter(spark) * tau, spread * (0.3 + 0.8 * scatter(spark + 99)))
    circle(pen, center + offset, 0.035)
  }

  pen.fill_style = Color.white.with(1.0 - age)
  pen.fill()
}

pub fn compass(pen: Pen, probe: Probe, needle: F64?, age: F64) {
  disc(pen, probe.at, dial_radius, "#14173a")
  ring(pen, probe.at, dial_radius, "#aab2e0", dial_rim)
  if needle is some(angle) {
    // A needle that has just been put down swings a few times before it settles.
    swing = 1.2 * (-4.0 * age).exp() * (14.0 * age).cos()
    placed(pen, probe.at, angle + swing, () => {
      polygon(pen, [(0.0, -0.12), (0.37, 0.0), (0.0, 0.12)], Color.north.with(1.0))
      polygon(pen, [(0.0, -0.12), (-0.37, 0.0), (0.0, 0.12)], Color.white.with(0.9))
    })

    disc(pen, probe.at, 0.035, Color.night.with(1.0))
  }
}

pub fn selection(pen: Pen, probe: Probe) {
  radius = if probe.name.kind == :compass { dial_radius + 0.1 } else { 0.31 }
  ring(pen, probe.at, radius, Color.white.with(0.9), 0.04)
}

pub fn tag(pen: Pen, it: Tag) {
  color = if it.name.kind == :compass { "#aab2e0" } else { Color.white.with(1.0) }
  disc(pen, it.patch.middle, tag_radius, color)
  write(pen, it.name.tag(), it.patch.middle, 0.28, Color.night.with(1.0))
}
