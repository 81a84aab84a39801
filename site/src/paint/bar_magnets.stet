// Bar magnets.
import browser
import math { pi }
import ../grip { knob_distance }
import ../magnets { half_length }
import ../timing { Pose }
import ../vector { Vector }
import ./shapes { Color, Pen, disc, placed, polygon, ring, stroke, write }

const half_width = 0.18
const reach = half_length + 0.11

pub fn magnet(pen: Pen, pose: Pose) {
  (center, angle) = (pose.at, pose.angle)
  half(pen, center, angle, :north)
  half(pen, center, angle + pi, :south)
  write(pen, "N", center + Vector.polar(angle, reach / 2.0), 0.27, Color.night.with(0.85))
  write(pen, "S", center - Vector.polar(angle, reach / 2.0), 0.27, Color.night.with(0.85))
}

fn half(pen: Pen, center: Vector, angle: F64, color: Color) {
  placed(pen, center, angle, () => {
    pen.begin_path()
    pen.round_rect(0, -half_width, reach, 2.0 * half_width, [0.0, 0.08, 0.08, 0.0])
    pen.fill_style = color.with(1.0)
    pen.fill()
  })
}

// The selected magnet has a track round it, and a knob with an arrow for each way along the track.
pub fn knob(pen: Pen, pose: Pose) {
  ring(pen, pose.at, knob_distance, Color.white.with(0.3), 0.03)
  placed(pen, pose.at + Vector.polar(pose.angle, knob_distance), pose.angle, () => {
    disc(pen, Vector {}, 0.21, Color.white.with(1.0))
    for way in [-1.0, 1.0] {
      polygon(
        pen,
        [(-0.085, 0.03 * way), (-0.02, 0.16 * way), (0.085, 0.04 * way)],
        Color.night.with(1.0),
      )
    }
  })
}

// Shows where one of your magnets should have been.
pub fn outline(pen: Pen, pose: Pose) {
  for (turn, color) in [(0.0, Color.north), (pi, Color.south)] {
    placed(pen, pose.at, pose.angle + turn, () => {
      pen.begin_path()
      pen.round_rect(0.03, -half_width - 0.04, reach, 2.0 * half_width + 0.08, 0.06)
      stroke(pen, color.with(1.0), 0.045)
    })
  }
}
