// The readout's height goes by its message. If the page's did too, the planets would move under a
// finger: when the page is scrolled to its end, or is centered, or gains a scroll bar.
import page

// The room that the readout had at the latest press on a planet, in pixels.
var height: F64? = none

// This has to come before the press changes the message.
pub fn measure() { @height = page.rect("#readout-room")?.height }

// While a piece is held, what's in here takes up just that room, and any more of it hangs below.
// Afterward it takes no less, so that letting go doesn't make the page jump either.
pub view ReadoutRoom(is_held: Bool, children: view()) {
  task forget_on_resize {
    run while not is_held

    loop {
      await Window.wait_for(["resize"])
      @height = none
    }
  }

  <div id="readout-room" class.held={is_held} style.min-height="{@height else 0.0}px">
    children()
  </div>
}
