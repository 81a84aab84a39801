// One planet's canvas, and what's worked out for drawing on it.
import browser
import ./description
import ./exhibit
import ./field { Field }
import ./field_map { FieldMap }
import ./paint/backdrop { Backdrop }
import ./paint/layout { Layout }
import ./paint/marks { Marks }
import ./paint/scene
import ./pointing
import ./world { Side }

// These are separate steps so that a map is worked out again only when its own magnets change.
live hidden_field: Field? = if exhibit.round.is_revealed() {
  Field.of(exhibit.round.hidden)
} else {
  none
}

live your_field: Field? = if exhibit.round.is_revealed() {
  Field.of(exhibit.round.bench.guess)
} else {
  none
}

live hidden_map = @hidden_field.map(FieldMap.of)
live your_map = @your_field.map(FieldMap.of)

live mystery_marks = Marks.of(:mystery, exhibit.sight, @hidden_map)
live your_marks = Marks.of(:yours, exhibit.sight, @your_map)
live mystery_layout = Layout.of(@mystery_marks)
live your_layout = Layout.of(@your_marks)

pub view Stage(side: Side) {
  <canvas
    id="sky-{side.name}"
    role="img"
    aria-label={description.planet(side, exhibit.round, exhibit.comparison)}
    style.cursor={pointing.cursor_on(side)}
    on.pointerdown={pointing.down(side, event)}
    on.pointermove={pointing.move(side, event)}
    on.pointerup={pointing.up(side, event)}
    on.pointercancel={pointing.cancel(event)}
    on.mount={await animate(element, side)}
  ></canvas>
}

fn animate(canvas: HTMLCanvasElement, side: Side) {
  canvas.on_touchstart(touch => {
    if not pointing.may_scroll(touch) { touch.prevent_default() }
  }, passive: false)

  pen = canvas.get_context("2d") else return
  var backdrop = Backdrop.blank() else return
  loop {
    fit_to_screen(canvas)
    map = if side == :mystery { @hidden_map } else { @your_map }
    marks = if side == :mystery { @mystery_marks } else { @your_marks }
    layout = if side == :mystery { @mystery_layout } else { @your_layout }
    scene.draw(pen, edit backdrop, side, exhibit.session, map, marks, layout, exhibit.timing)
    _ = await Window.next_frame()
  }
}

// More than two pixels to a point would cost a phone time, and look no better.
fn fit_to_screen(canvas: HTMLCanvasElement) {
  size = (F64(canvas.client_width) * min(window.device_pixel_ratio, 2.0)).to_int_clamped(1, 4096)
  if canvas.width != size or canvas.height != size {
    canvas.width = size
    canvas.height = size
  }
}
