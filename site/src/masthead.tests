import test_tabs { BrowserTab, css, role, wait }
import ./helpers { at }
import ./visitor {
  descriptions, hints, one_magnet, shows_magnet, solve_one_magnet, status, tags, tap, visit,
}

with test_tabs

fn planet_number(tab: BrowserTab) -> Text {
  tab.texts(css("h2"))[0].strip_prefix("Mystery planet ") else panic("the heading has changed")
}

test "the address names the planet, so that a reload or a friend gets the same one" {
  tab = visit("/")
  tab.click("3 magnets")
  (number, bars) = (planet_number(tab), visitor.bars(tab))
  expect tab.address() == "/?magnets=3&planet={number}"
  expect shows_magnet(tab, :yours, at(1.0, 0.0), -90.0)
  tab.reload()
  expect planet_number(tab) == number and visitor.bars(tab) == bars
}

test "a mangled address still gives a planet" {
  tab = visit("/?magnets=9&planet=pluto")
  expect tab.address() == "/?magnets=1&planet={planet_number(tab)}" and tags(tab) == "12A"
}

test "leaving a planet that's been worked on asks first" {
  tab = visit(one_magnet)
  tap(tab, :mystery, at(0.0, -4.0))
  tab.click("1 magnet")
  expect not tab.is_visible(role(:dialog))
  tab.click("New planet")
  tab.click("Keep looking")
  expect tags(tab) == "12A3" and planet_number(tab) == "1"
  tab.click("New planet")
  tab.click("Leave it")
  expect tags(tab) == "12A" and planet_number(tab) != "1" and tab.is_disabled("Undo")
}

test "a win leads to a covered planet with one more magnet, and a double click doesn't skip it" {
  tab = visit(one_magnet)
  solve_one_magnet(tab)
  tab.double_click("Reveal")
  expect status(tab).starts_with("You found the magnet!")
  wait(2s)
  opened = visitor.color_at(tab, :mystery, at(0.5, 0.2))
  tab.click("Try 2 magnets")
  wait(250ms)
  covered = visitor.color_at(tab, :mystery, at(0.5, 0.2))
  expect opened.r > opened.b and covered.b > covered.r
  expect tab.address().starts_with("/?magnets=2&") and status(tab).starts_with("Your planet fits")
}

test "a loss leads to another planet of the same level" {
  tab = visit(one_magnet)
  tab.click("Reveal")
  tab.click("Reveal them")
  tab.click("Try another")
  expect tab.address().starts_with("/?magnets=1&") and tab.is_enabled("Hint")
}

test "the address keeps whichever of its two numbers is in range" {
  expect visit("/?planet=9999").address() == "/?magnets=1&planet=9999"
  expect visit("/?magnets=0&planet=5").address() == "/?magnets=1&planet=5"
  tab = visit("/?magnets=4&planet=10000")
  expect tab.address() == "/?magnets=4&planet={planet_number(tab)}"
  expect planet_number(tab).to_int() is some(number) and 1 <= number <= 9999
}

test "a hint alone doesn't make leaving ask first, but it's there on coming back" {
  tab = visit("/?magnets=3&planet=9")
  tab.click("Hint")
  tab.click("New planet")
  expect not tab.is_visible(role(:dialog)) and planet_number(tab) != "9" and hints(tab) == 0
  tab.visit("/?magnets=3&planet=9")
  expect descriptions(tab)[0]
    .starts_with("The mystery planet. A magnet is buried in column 2, row 5. Puff 1:")
}
