// The sky, the ground and the field lines. They're slow to paint and seldom change, so they're kept
// on a canvas of their own, which each frame copies.
import browser
import ../field { Field }
import ../field_map { FieldMap }
import ./field_lines
import ./planet
import ./shapes { Pen, use_planet_units }

data Contents { size: Int, field: Field?, growth: F64 }

pub type Backdrop { pen: Pen, contents: Contents? = none }

pub fn Backdrop.blank() -> Backdrop? {
  canvas = try document.create_element("canvas").as<HTMLCanvasElement>()
  Backdrop { pen: try canvas.get_context("2d") }
}

pub fn Backdrop.copy_to(edit self, screen: Pen, map: FieldMap?, growth: F64) {
  wanted = Contents { size: screen.canvas.width, field: map?.field, growth }
  if @contents != wanted or @is_wiped() {
    @repaint(wanted.size, map, growth)
    @contents = wanted
  }

  screen.reset_transform()
  screen.draw_image(@pen.canvas, 0, 0)
}

// A browser wipes a canvas when its graphics are reset. That also resets the pen, which `repaint`
// always leaves in the planet's units.
fn Backdrop.is_wiped(self) -> Bool { @pen.get_transform().is_identity }

fn Backdrop.repaint(self, size: Int, map: FieldMap?, growth: F64) {
  canvas = @pen.canvas
  canvas.width = size
  canvas.height = size
  use_planet_units(@pen)
  planet.sky(@pen)
  planet.ground(@pen)
  if map is some(whole) { field_lines.draw(@pen, whole, growth) }
  planet.spots(@pen)
}
