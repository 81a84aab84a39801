import test_tabs { BrowserTab, css, wait }
import ./helpers { at }
import ./visitor {
  canvas, one_magnet, press_all, round_on_show, shows_magnet, status, tags, tap, three_magnets,
  visit,
}

with test_tabs

type Pointer = mouse | finger

// Each press is reported as a single click, as it is if the hand slips between the two.
fn press(tab: BrowserTab, button: Str, pointer: Pointer, x: F64) {
  match pointer {
    :mouse => {
      tab.point_at(button, x, 15.0)
      tab.pointer_down()
      tab.pointer_up()
    }
    :finger => {
      tab.finger_down(button, x, 15.0)
      tab.finger_up()
    }
  }
}

// The planet, its storm, its hints and its verdict.
fn what_is_known(tab: BrowserTab) -> List<Text> {
  [tab.address(), tab.name_of(canvas(:mystery)), status(tab)]
}

// With no observation that's wrong, Reveal doesn't ask first.
fn solved_planet() -> BrowserTab {
  tab = visit(three_magnets)
  keys = "down down left shift+r shift+r shift+r m left r m right shift+r shift+r"
  press_all(tab, keys)
  expect status(tab).starts_with("All 3 observations fit.")
  tab
}

test "each button under the planets ignores a quick second press, and takes one a second later" {
  set_time_limit(120s)

  var wrong = List<Text>()
  for number in 1..=3 {
    button = css(".actions button:nth-of-type({number})")
    for pointer in Pointer.all {
      tab = solved_planet()
      expect tab.count(css(".actions button")) == 3
      for (gap, x, counts) in [(0s, 30.0, true), (450ms, 70.0, false), (1s, 70.0, true)] {
        wait(gap)
        before = what_is_known(tab)
        press(tab, button, pointer, x)
        if (what_is_known(tab) != before) != counts {
          wrong.push("button {number}, {pointer.name}, after {gap}")
        }
      }

      tab.close()
    }
  }

  expect wrong == []
}

test "quick keys on Hint all count, even just after a click on it" {
  tab = visit(three_magnets)
  tab.click("Hint")
  tab.press_in("Hint", "enter")
  expect tab.is_enabled("Hint")
  tab.press_in("Hint", "enter")
  expect tab.is_disabled("Hint")
}

test "a double click on a dialog's button doesn't release a puff behind it" {
  tab = visit(one_magnet)
  tab.click("Reveal")
  wait(1s)
  tab.double_click("Keep looking")
  expect tags(tab) == "12A"
}

// Each dialog's buttons, after the button that opens it.
const ways_out = [
  ("Reveal", "Keep looking"),
  ("Reveal", "Reveal them"),
  ("New planet", "Keep looking"),
  ("New planet", "Leave it"),
  ("How it works", "Got it"),
]

// Presses the middle of a button, and then whatever is at that place a moment later.
fn press_twice(tab: BrowserTab, label: Str, gap: Duration, is_finger: Bool) -> List<Text> {
  (button, page) = (tab.bounding_box(label), tab.bounding_box(css("body")))
  (x, y) = (button.x + button.width / 2.0 - page.x, button.y + button.height / 2.0 - page.y)
  if is_finger { tab.tap(label) } else { tab.click(label) }
  wait(gap)
  between = round_on_show(tab)
  if is_finger {
    tab.finger_down(css("body"), x + 6.0, y - 6.0)
    tab.finger_up()
  } else {
    tab.point_at(css("body"), x, y)
    tab.pointer_down()
    tab.pointer_up()
  }

  between
}

test "the second half of a double press on any dialog changes neither planet" {
  set_time_limit(120s)

  var changed = List<Text>()
  for (width, is_finger) in [(1280, false), (390, true)] {
    for (opener, label) in ways_out {
      tab = visit(one_magnet)
      tab.resize(width, 800)
      tab.press("r")
      tab.click(opener)
      wait(1s)
      if press_twice(tab, label, 250ms, is_finger) != round_on_show(tab) {
        changed.push("{opener}, {label} at {width}")
      }

      tab.close()
    }
  }

  expect changed == []
}

test "after a dialog, a later press counts, and so do quick ones elsewhere" {
  tab = visit(one_magnet)
  tab.click("Reveal")
  wait(1s)
  _ = press_twice(tab, "Keep looking", 750ms, false)
  expect tags(tab) == "12A3"

  tab.click("Reveal")
  wait(1s)
  tab.click("Keep looking")
  for _ in 0..2 { tap(tab, :yours, at(0.0, 0.0)) }
  expect shows_magnet(tab, :yours, at(0.0, 0.0), 0.0)
}
