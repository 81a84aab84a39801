// One planet's canvas.
import browser
import ./description
import ./exhibit
import ./paint/backdrop { Backdrop }
import ./paint/scene
import ./pointing
import ./world { Side }

pub view Stage(side: Side) {
  <canvas
    id="sky-{side.name}"
    role="img"
    aria-label={description.planet(side, exhibit.round, exhibit.comparison)}
    style.cursor={pointing.cursor_on(side)}
    on.pointerdown={pointing.down(side, event)}
    on.pointermove={pointing.move(side, event)}
    on.pointerup={pointing.up(side, event)}
    on.pointercancel={pointing.cancel(event)}
    on.mount={await animate(element, side)}
  ></canvas>
}

fn animate(canvas: HTMLCanvasElement, side: Side) {
  canvas.on_touchstart(touch => {
    if not pointing.may_scroll(touch) { touch.prevent_default() }
  }, passive: false)

  pen = canvas.get_context("2d") else return
  var backdrop = Backdrop.blank() else return
  loop {
    fit_to_screen(canvas)
    map = if side == :mystery { exhibit.hidden_map } else { exhibit.your_map }
    marks = if side == :mystery { exhibit.mystery_marks } else { exhibit.your_marks }
    layout = if side == :mystery { exhibit.mystery_layout } else { exhibit.your_layout }
    scene.draw(pen, edit backdrop, side, exhibit.session, map, marks, layout, exhibit.timing)
    _ = await Window.next_frame()
  }
}

// More than two pixels to a point would cost a phone time, and look no better.
fn fit_to_screen(canvas: HTMLCanvasElement) {
  size = (F64(canvas.client_width) * min(window.device_pixel_ratio, 2.0)).to_int_clamped(1, 4096)
  if canvas.width != size or canvas.height != size {
    canvas.width = size
    canvas.height = size
  }
}
