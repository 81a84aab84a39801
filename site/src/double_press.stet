// The first half of a double press may close a dialog, and the second then lands on a planet.
import browser
import ./vector { Vector }

const longest_gap = 500ms
const furthest_slip = 24.0

// The latest press that wasn't on a canvas. Its place is in the window's pixels.
data Press { at: Vector, time: MonotonicTime }
var first_half: Press? = none

// This listens on the way down, since a dialog may keep a press from bubbling out of it.
pub fn watch(page: HTMLElement) {
  page.on_pointerdown(press => {
    if press.target?.as<HTMLCanvasElement>() is not none { return }
    at = Vector { x: press.client_x, y: press.client_y }
    @first_half = Press { at, time: Clock.monotonic() }
  }, capture: true)
}

// Whether a press that's being made now belongs with the last one.
pub fn is_second_half(at: Vector) -> Bool {
  first = @first_half else return false
  Clock.monotonic() - first.time < longest_gap and first.at.distance_to(at) < furthest_slip
}
