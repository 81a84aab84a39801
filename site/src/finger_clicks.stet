// Lets a button be tapped while another finger rests on the screen.
import browser
import ./pointing

// A browser makes a click only of a lone finger's tap, so this makes one for any other finger.
pub fn watch(page: HTMLElement) {
  page.on_pointerup(lift => {
    if lift.is_primary or lift.pointer_type != "touch" or pointing.is_holding_piece { return }
    button = lift.target?.as<Element>()?.closest("button:enabled") else return
    if button.contains(document.element_from_point(lift.client_x, lift.client_y)) { click(button) }
  }, capture: true)
}

action click(button: Element) {
  overlap if running

  _ = await button.dispatch_event(MouseEvent("click", bubbles: true, cancelable: true, detail: 1))
}
