// The second half of a double press may land on a planet, once the first has closed a dialog. Or it
// may press a button again, and do something that can't be undone.
import browser
import ./vector { Vector }

const longest_gap = 500ms
const furthest_slip = 24.0

// The latest press that wasn't on a canvas. Its place is in the window's pixels.
data Press { at: Vector, time: MonotonicTime }
var first_half: Press? = none

// The latest click or tap on any button.
data Click { button: Element, time: MonotonicTime, is_repeat: Bool }
var latest_click: Click? = none

// This listens on the way down, since a dialog may keep a press from bubbling out of it.
pub fn watch(page: HTMLElement) {
  page.on_pointerdown(press => {
    if press.target?.as<HTMLCanvasElement>() is not none { return }
    at = Vector { x: press.client_x, y: press.client_y }
    @first_half = Press { at, time: Clock.monotonic() }
  }, capture: true)

  page.on_click(click => {
    button = click.target?.as<Element>()?.closest("button") else return
    is_repeat = @latest_click is some(last) and last.button == button and is_recent(last.time)
    @latest_click = Click { button, time: Clock.monotonic(), is_repeat }
  }, capture: true)
}

fn is_recent(time: MonotonicTime) -> Bool { Clock.monotonic() - time < longest_gap }

// Whether a press that's being made now belongs with the last one.
pub fn is_second_half(at: Vector) -> Bool {
  first = @first_half else return false
  is_recent(first.time) and first.at.distance_to(at) < furthest_slip
}

// The browser's own count isn't enough, since it may be 1 for a second tap, or if the mouse has
// slipped. It's 0 for a key.
fn is_second_click(click_count: Int) -> Bool {
  click_count > 1 or (click_count == 1 and @latest_click?.is_repeat == true)
}

// A button that ignores the second half of a double click or tap.
pub view GuardedButton(children: view(), on.press, ...button) {
  <button on.click={if not is_second_click(event.click_count) { on.press() }} ...>
    children()
  </button>
}

// A switch also ignores a held Enter, which would click it again at every repeat.
pub view Switch(is_on: Bool, children: view(), on.press, ...button) {
  <GuardedButton
    aria-pressed={is_on}
    on.press={on.press()}
    on.keydown={if event.key == "Enter" and event.repeat { event.prevent_default() }}
    ...
  >
    children()
  </GuardedButton>
}
