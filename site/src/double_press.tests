import test_tabs { BrowserTab, css, wait }
import ./visitor { canvas, press_all, status, three_magnets, visit }

with test_tabs

type Pointer = mouse | finger

// Each press is reported as a single click, as it is if the hand slips between the two.
fn press(tab: BrowserTab, button: Str, pointer: Pointer, x: F64) {
  match pointer {
    :mouse => {
      tab.point_at(button, x, 15.0)
      tab.pointer_down()
      tab.pointer_up()
    }
    :finger => {
      tab.finger_down(button, x, 15.0)
      tab.finger_up()
    }
  }
}

// The planet, its storm, its hints and its verdict.
fn what_is_known(tab: BrowserTab) -> List<Text> {
  [tab.address(), tab.name_of(canvas(:mystery)), status(tab)]
}

// With no observation that's wrong, Reveal doesn't ask first.
fn solved_planet() -> BrowserTab {
  tab = visit(three_magnets)
  keys = "down down left shift+r shift+r shift+r m left r m right shift+r shift+r"
  press_all(tab, keys)
  expect status(tab).starts_with("All 3 observations fit.")
  tab
}

test "each button under the planets ignores a quick second press, and takes one a second later" {
  set_time_limit(120s)

  var wrong = List<Text>()
  for number in 1..=3 {
    button = css(".actions button:nth-of-type({number})")
    for pointer in Pointer.all {
      tab = solved_planet()
      expect tab.count(css(".actions button")) == 3
      for (gap, x, counts) in [(0s, 30.0, true), (450ms, 70.0, false), (1s, 70.0, true)] {
        wait(gap)
        before = what_is_known(tab)
        press(tab, button, pointer, x)
        if (what_is_known(tab) != before) != counts {
          wrong.push("button {number}, {pointer.name}, after {gap}")
        }
      }

      tab.close()
    }
  }

  expect wrong == []
}

test "quick keys on Hint all count, even just after a click on it" {
  tab = visit(three_magnets)
  tab.click("Hint")
  tab.press_in("Hint", "enter")
  expect tab.is_enabled("Hint")
  tab.press_in("Hint", "enter")
  expect tab.is_disabled("Hint")
}
