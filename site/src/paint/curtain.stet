// The storm's curtain of aurora.
import browser
import ../storm { Curtain }
import ../vector { Vector }
import ./layout { Caption }
import ./marks { Figure, Marks }
import ./shapes { Color, Pen, glow, path, scatter, stroke }
import ./skyline { Fold, Ray }

fn color_of(fold: Fold) -> Color {
  if fold.is_pink { :north } else { :south }
}

// All of this goes under the probes' marks, and is dimmed where they'd be lost in it.
pub fn draw(pen: Pen, marks: Marks, captions: [Caption], seconds: F64) {
  light(pen, marks.curtain else return, seconds)
  for figure in marks.figures {
    for it in figure.streams { shade_line(pen, it.trace.points, 0.34, 0.6) }
    for it in figure.outlines { shade_line(pen, it.trace.points, 0.15, 0.6) }
  }

  if marks.curtain_outline is some(real) { outline(pen, real) }
  shade_marks(pen, marks.figures, captions)
}

// Its top edge keeps still, so that it can be compared, and only the light inside it moves. It's
// dimmest by the ground, where a puff's aurora is brightest.
fn light(pen: Pen, curtain: Curtain, seconds: F64) {
  pen.global_composite_operation = :lighter
  for fold in skyline.folds(curtain) {
    color = color_of(fold)
    veil(pen, fold, color.with(0.2), 1.0, _ => 0.0)
    for layer in [1.0, 2.0, 3.0] {
      (hem, moment) = (0.2 * layer, seconds + layer)
      veil(pen, fold, color.with(0.08), 1.0, ray => hem + 0.18 * ripple(ray, moment))
    }

    streamers(pen, fold, color, seconds)

    // The top edge is bright, and blurs into the sky.
    for (spread, opacity) in [(0.15, 0.05), (0.1, 0.08), (0.055, 0.16), (0.02, 0.45)] {
      veil(pen, fold, color.with(opacity), 1.0 + spread, _ => 1.0 - spread)
    }
  }

  pen.global_composite_operation = :source_over
}

// Waves run both ways round the planet. This goes from -1 to 1.
fn ripple(ray: Ray, seconds: F64) -> F64 {
  angle = ray.outward.angle()
  (angle * 19.0 + seconds * 1.9).sin() * (angle * 7.0 - seconds * 1.1).cos()
}

// Fills between two shares of each ray's height.
fn veil(pen: Pen, fold: Fold, color: Str, top: F64, hem: fn(Ray) -> F64) {
  pen.begin_path()
  path(pen, fold.rays.map(ray => ray.at(top)) + fold.rays.reversed().map(ray => ray.at(hem(ray))))
  pen.fill_style = color
  pen.fill()
}

// Thin shafts of light, which swell and fade as the waves pass.
fn streamers(pen: Pen, fold: Fold, color: Color, seconds: F64) {
  pen.begin_path()
  for ray in fold.rays {
    luck = scatter((ray.outward.angle() * 100.0).round().to_int_clamped())
    swell = 0.5 + 0.3 * ripple(ray, seconds) + 0.2 * (seconds * 2.3 + luck * 40.0).sin()
    aside = Vector { x: -ray.outward.y, y: ray.outward.x } * (0.036 * swell)
    widest = ray.at(0.7 + 0.2 * luck)
    path(pen, [ray.at(0.0), widest - aside, ray.at(1.0), widest + aside])
  }

  pen.fill_style = color.with(0.33)
  pen.fill()
}

// Dims the outline too, behind the marks that it could strike through.
fn shade_marks(pen: Pen, figures: [Figure], captions: [Caption]) {
  for it in figures {
    if it.rim_arrow is some(arrow) { glow(pen, arrow.patch().middle, 0.2, 0.4, :night, 0.9) }
  }

  for it in captions {
    half = Vector { x: it.patch.half_size.x - 0.1 }
    shade_line(pen, [it.patch.middle - half, it.patch.middle + half], 0.36, 0.85)
  }
}

fn shade_line(pen: Pen, points: [Vector], width: F64, opacity: F64) {
  pen.begin_path()
  path(pen, points)
  stroke(pen, Color.night.with(opacity), width)
}

// The mystery planet's curtain, for drawing on yours. A dark edge lets it show over your own.
fn outline(pen: Pen, curtain: Curtain) {
  pen.set_line_dash([0.17, 0.15])
  for fold in skyline.folds(curtain) {
    pen.begin_path()
    path(pen, fold.rays.map(ray => ray.at(1.0)))
    stroke(pen, Color.night.with(0.7), 0.12)
    stroke(pen, color_of(fold).with(1.0), 0.06)
  }

  pen.set_line_dash(List<F64>())
}
