import test_tabs { BrowserTab, css, role }
import ./visitor { bars, canvas, one_magnet, press_all, status, tags, two_magnets, visit }

with test_tabs

test "two magnets can be found with the keyboard alone" {
  tab = visit(two_magnets)
  press_all(tab, "down shift+r m right up up shift+r shift+r shift+r")
  expect tab.texts(css(".selection"))
    == ["The selected magnet is in column 3, row 1, facing down and left."]
  expect status(tab).starts_with("All 3 observations fit.")
  tab.press_in("Reveal", "enter")
  expect status(tab).starts_with("You found both magnets!")
}

test "the arrows move a new probe, until the magnet is selected again" {
  tab = visit(one_magnet)
  press_all(tab, "c")
  expect bars(tab).last() == "180° B"
  press_all(tab, "right right")
  expect bars(tab).last() != "180° B" and bars(tab)[0] == "129° 1"
  press_all(tab, "m right")
  expect tab.texts(css(".selection")) == ["The selected magnet is in column 4, row 3, facing up."]
}

test "a probe can be removed, brought back and removed again" {
  tab = visit(one_magnet)
  press_all(tab, "p backspace backspace c delete")
  expect tags(tab) == "12A"
  press_all(tab, "ctrl+z")
  expect tags(tab) == "12AB"
  press_all(tab, "ctrl+shift+z")
  expect tags(tab) == "12A"
}

test "a screen reader hears each planet's readings, but not the hidden magnets" {
  tab = visit(one_magnet)
  expect tab.name_of(canvas(:mystery))
    == "The mystery planet. Puff 1: green lands at 3 o'clock, pink lands at 6 o'clock. Puff 2: green lands at 9 o'clock, pink lands at 6 o'clock. Compass A: points to 6 o'clock."
  expect tab.name_of(canvas(:yours)).starts_with(
    "Your planet. A magnet is in column 3, row 3, facing up. Puff 1: green lands at 4 o'clock, pink lands at 2 o'clock."
  )
}

test "a screen reader hears where a hint is, and which way the magnet faces only at the reveal" {
  tab = visit(one_magnet)
  tab.click("Hint")
  expect tab.name_of(canvas(:mystery))
    .starts_with("The mystery planet. A magnet is buried in column 3, row 5. Puff 1:")
  tab.click("Reveal")
  tab.click("Reveal them")
  expect tab.name_of(canvas(:mystery))
    .starts_with("The mystery planet. A magnet is in column 3, row 5, facing down. Puff 1:")
}

test "the help lists the keys, and they do nothing while it's open" {
  tab = visit(one_magnet)
  tab.click("How it works")
  tab.click("Keyboard")
  expect tab.has_text(role(:dialog), "Release a puff")
  press_all(tab, "p escape")
  expect not tab.is_visible(role(:dialog)) and tags(tab) == "12A"
}

// A keyboard repeats about this often in a second.
fn hold_key(tab: BrowserTab, key: Str) {
  tab.key_down(key)
  for _ in 0..15 { tab.key_repeat(key) }
  tab.key_up(key)
}

test "holding P releases one puff" {
  tab = visit(one_magnet)
  hold_key(tab, "p")
  expect tags(tab) == "12A3"
}

test "holding any plain key leaves the same observations as one press" {
  set_time_limit(120s)

  var repeating = List<Text>()
  for command in commands {
    if command.keys.contains("+") { continue }
    tab = visit(one_magnet)
    tab.click("Puff 2, 129° off")
    tab.key_down(command.keys)
    once = tags(tab)
    for _ in 0..3 { tab.key_repeat(command.keys) }
    if tags(tab) != once { repeating.push(command.keys) }
    tab.close()
  }

  expect repeating == []
}

test "a held arrow goes on moving" {
  tab = visit(one_magnet)
  hold_key(tab, "right")
  expect tab.texts(css(".selection")) == ["The selected magnet is in column 5, row 3, facing up."]
}
