import test_tabs { wait }
import ./helpers { at }
import ./visitor { finger_down, visit }

with test_tabs

test "beside a resting finger, a button works as it does alone" {
  tab = visit(visitor.three_magnets)
  finger_down(tab, at(5.0, -4.0))
  for label in ["Hint", "Hint", "Reveal", "Keep looking"] {
    tab.finger_down(label, 15.0, 15.0, finger: 2)
    tab.finger_up(finger: 2)
    expect tab.is_visible("Reveal the magnets already?") == (label == "Reveal")
    wait(if label == "Hint" { 250ms } else { 1s })
  }

  // This finger slides off the button, and so doesn't press it.
  tab.finger_down("Hint", 15.0, 15.0, finger: 2)
  tab.finger_move("Hint", -80.0, 15.0, finger: 2)
  tab.finger_up(finger: 2)
  expect visitor.hints(tab) == 1
}
