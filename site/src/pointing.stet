// Turns pointer events on either canvas into presses and drags.
import browser
import ./double_press
import ./exhibit
import ./steady
import ./vector { Vector }
import ./world { Side, sky_reach }

// A finger that lands on no piece may be about to scroll the page, so it does nothing until it
// lifts. `waiting_at` is where it landed.
data Contact { id: Int, waiting_at: Vector? = none }

// One pointer counts at a time. If it holds a piece it keeps it, so a stray finger can't disturb a
// drag. Otherwise it gives way to the next press.
var contact: Contact? = none

var hover: (Side, Vector)? = none

pub live is_holding_piece = exhibit.session.held()?.is_on_piece() else false

pub fn cursor_on(side: Side) -> Literal {
  if @is_holding_piece { return "grabbing" }
  (hovered, point) = @hover else return "default"
  if hovered != side { return "default" }
  match exhibit.grip_at(side, point) {
    :sky => "crosshair"
    :ground if side == :yours => "pointer"
    :ground => if exhibit.round.is_revealed() { "default" } else { "help" }
    else => "grab"
  }
}

fn point_of(event: PointerEvent) -> Vector {
  Vector { x: event.x / event.width - 0.5, y: event.y / event.height - 0.5 } * (2.0 * sky_reach)
}

pub fn down(side: Side, event: PointerEvent) {
  if event.button != 0 or (@is_holding_piece and @contact?.id != event.id) { return }
  if double_press.is_second_half(Vector { x: event.client_x, y: event.client_y }) { return }

  steady.measure()
  point = point_of(event)
  if (event.touch or event.pen) and not exhibit.grip_at(side, point).is_on_piece() {
    @contact = Contact { id: event.id, waiting_at: point }
  } else {
    @contact = Contact { id: event.id }
    exhibit.press(side, point)
  }
}

pub fn move(side: Side, event: PointerEvent) {
  @hover = (side, point_of(event))
  if @contact?.id == event.id { exhibit.drag(point_of(event)) }
}

pub fn up(side: Side, event: PointerEvent) {
  if @contact?.id != event.id { return }

  if @contact?.waiting_at is some(start) and start.distance_to(point_of(event)) < 0.5 {
    exhibit.press(side, start)
  }

  @contact = none
  exhibit.lift()
}

pub fn cancel(event: PointerEvent) {
  if @contact?.id == event.id { abandon() }
}

fn abandon() {
  @contact = none
  exhibit.cancel()
}

// Once a browser has taken a finger to scroll or zoom, it reports no other until they've all
// lifted. So it only gets one that's alone and holds nothing, on a page that can scroll.
pub fn may_scroll(touch: TouchEvent) -> Bool {
  not @is_holding_piece and touch.touches.size == 1 and page_can_scroll()
}

fn page_can_scroll() -> Bool {
  in_view = window.visual_viewport else return true
  F64(document.document_element.scroll_height) > in_view.height + 1.0
}

// A mouse button that's let go while another window has the focus is never reported.
task abandon_on_blur {
  loop {
    await Window.wait_for(["blur"])
    abandon()
  }
}
