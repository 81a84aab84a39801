import test_tabs { BrowserTab, role, wait }
import ./helpers { at }
import ./vector { Vector }
import ./visitor {
  bars, color_at, descriptions, drag_through, hints, one_magnet, press_all, round_on_show,
  shows_magnet, solve_one_magnet, status, tap, two_magnets, visit, visit_desktop,
}
import ./world { Side }

with test_tabs

// How many of 40 points along a level line are on a blue field line.
fn line_pixels(tab: BrowserTab, side: Side, from: Vector) -> Int {
  colors = List.filled_by(40, i => color_at(tab, side, from + at(F64(i) * 0.025, 0.0)))
  colors.count(color => color.b > 80 and color.g > 60)
}

test "a match is revealed without a question, and draws the field round both planets" {
  set_time_limit(120s)

  tab = visit(one_magnet)
  solve_one_magnet(tab)
  expect line_pixels(tab, :mystery, at(0.8, 5.7)) == 0
    and line_pixels(tab, :yours, at(0.8, 5.7)) == 0
  tab.click("Reveal")
  wait(3s)
  expect status(tab).starts_with("You found the magnet!")
  expect shows_magnet(tab, :mystery, at(0.0, 2.0), 90.0)
  expect line_pixels(tab, :mystery, at(0.8, 5.7)) > 0 and line_pixels(tab, :yours, at(0.8, 5.7)) > 0
}

test "each planet's whole field is its own, and yours follows your magnet" {
  set_time_limit(120s)

  // The top of the sky is too far from a magnet at the bottom to have any lines.
  tab = visit(one_magnet)
  tab.click("Reveal")
  tab.click("Reveal them")
  wait(3s)
  expect visitor.is_pink(color_at(tab, :yours, at(0.22, 2.25)))  // The missed magnet's outline.
  expect line_pixels(tab, :yours, at(0.3, -5.7)) > 0
    and line_pixels(tab, :mystery, at(0.3, -5.7)) == 0
  solve_one_magnet(tab)
  wait(250ms)
  expect line_pixels(tab, :yours, at(0.3, -5.7)) == 0
  expect status(tab).starts_with("You found 0 of 1 magnet.")
}

test "revealing too soon asks first, and saying no shows nothing" {
  tab = visit(one_magnet)
  tab.click("Reveal")
  expect tab.has_text(role(:dialog), "Reveal the magnets already?")
  expect tab.is_visible("Your planet doesn't match yet, and the reveal ends this round.")
  tab.click("Keep looking")
  wait(2s)
  expect not shows_magnet(tab, :mystery, at(0.0, 2.0), 90.0)
  expect status(tab).starts_with("Your planet fits 0 of 3")
}

test "with no probe out, Reveal says that nothing's been tested, even of the right guess" {
  tab = visit(one_magnet)
  untested = "You haven't tested your planet yet, and the reveal ends this round."
  visitor.remove_opening_probes(tab)
  tab.click("Reveal")
  expect tab.is_visible("Reveal the magnets already?") and tab.is_visible(untested)
  tab.click("Keep looking")

  wait(1s)
  solve_one_magnet(tab)
  tab.click("Reveal")
  expect tab.is_visible(untested)
  tab.click("Reveal them")
  expect status(tab).starts_with("You found the magnet!")
}

test "the verdict counts what was found, and what was only turned wrong" {
  tab = visit(two_magnets)
  drag_through(tab, :yours, [at(0.0, 0.0), at(0.0, 1.0)])
  tab.click("Turn left")
  drag_through(tab, :yours, [at(-1.0, 0.0), at(0.0, -2.0)])
  tab.click("Reveal")
  tab.click("Reveal them")
  expect status(tab)
    == "You found 1 of 2 magnets. 1 magnet was in the right place but facing the wrong way. Outlines in your planet show what's still missing."
}

test "a wrong guess that fits a lone compass doesn't win" {
  tab = visit(one_magnet)
  drag_through(tab, :yours, [at(0.0, -0.8), at(0.0, 2.0)])
  for number in [1, 2] {
    tab.click(test_tabs.css(".bars li:first-child button"))
    tab.click("Remove Puff {number}")
  }

  tab.click("Reveal")
  expect status(tab).starts_with("You found 0 of 1 magnet. Everything fitted, but")
}

test "a reload keeps the visitor's observations and their guess" {
  tab = visit(one_magnet)
  tap(tab, :mystery, at(0.0, -4.0))
  drag_through(tab, :yours, [at(0.0, 0.0), at(2.0, 1.0)])
  tab.reload()
  expect visitor.tags(tab) == "12A3" and shows_magnet(tab, :yours, at(2.0, 1.0), -90.0)
}

// There's one of each kind of change that a visitor can make.
type Move = keys(Text) | drag(from: Vector, to: Vector) | clicks(List<Text>)

const moves: List<Move> = [
  :keys("down"),
  :keys("m r"),
  :keys("p left"),
  :keys("c c backspace"),
  :keys("r r ctrl+z"),
  :drag(at(-5.0, -5.0), at(4.37, -3.21)),
  :drag(at(-1.0, 0.0), at(2.0, 1.0)),
  :clicks(["Hint"]),
  :clicks(["Storm"]),
  :clicks(["Reveal", "Reveal them"]),
  :keys("shift+r"),
]

fn make_move(tab: BrowserTab, move: Move) {
  match move {
    :keys(keys) => press_all(tab, keys)
    :drag(from, to) => drag_through(tab, :yours, [from, to])
    :clicks(labels) => for label in labels { tab.click(label) }
  }
}

test "whatever was done in a round is there on coming back to it" {
  set_time_limit(120s)

  for goes_elsewhere in [false, true] {
    tab = visit(two_magnets)
    for move in moves {
      before = round_on_show(tab)
      make_move(tab, move)
      after = round_on_show(tab)
      expect after != before

      if goes_elsewhere {
        tab.visit(one_magnet)
        tab.press("p")
        tab.visit(two_magnets)
      } else {
        tab.reload()
      }

      expect round_on_show(tab) == after
    }
  }
}

test "leaving a planet asks first after a reload too, but only if it's been worked on" {
  for is_worked_on in [false, true] {
    tab = visit(one_magnet)
    if is_worked_on { tab.press("p") }
    tab.reload()
    tab.click("New planet")
    expect tab.is_visible(role(:dialog)) == is_worked_on
  }
}

test "a planet that was revealed is still open after a reload, with its whole field" {
  tab = visit(one_magnet)
  tab.click("Reveal")
  tab.click("Reveal them")
  tab.reload()
  wait(3s)
  expect shows_magnet(tab, :mystery, at(0.0, 2.0), 90.0)
  expect line_pixels(tab, :mystery, at(0.8, 5.7)) > 0
}

test "a round can be played where nothing can be stored, or what's stored can't be read" {
  tab = visit(one_magnet)
  tab.store(:tab, "rounds", "\{\"rounds\": [7", is_heard: false)
  tab.set_storage_full(true)
  tab.reload()
  solve_one_magnet(tab)
  tab.click("Reveal")
  expect status(tab).starts_with("You found the magnet!") and not tab.is_visible(role(:alert))
}

// Moves a magnet that's facing up, and then turns it right.
fn put_magnet(tab: BrowserTab, from: Vector, to: Vector, eighths: Int) {
  drag_through(tab, :yours, [from, to])
  for _ in 0..eighths { tab.press("r") }
}

test "the storm shows up a guess that the opening probes fit, and that guess doesn't win" {
  tab = visit_desktop("/?magnets=4&planet=3")
  put_magnet(tab, at(1.0, 0.0), at(2.0, 1.0), 1)
  put_magnet(tab, at(-1.0, 0.0), at(-1.0, 2.0), 1)
  put_magnet(tab, at(-2.0, 0.0), at(-2.0, -1.0), 7)
  put_magnet(tab, at(0.0, 0.0), at(0.0, -2.0), 2)
  expect bars(tab) == ["1° 1", "2° 2", "2° A"]
    and status(tab).starts_with("All 3 observations fit.")
  tab.press("s")
  expect status(tab)
    == "Your planet fits 3 of 4 observations. Worst fit: The storm is 28° off, most of all at 12 o'clock."
  tab.press("s")
  tab.click("Reveal")
  expect not tab.is_visible(role(:dialog))
  expect status(tab).starts_with("You found 3 of 4 magnets. Everything fitted, but")
}

test "a win at the last level counts its hints, and leads to a new planet of four magnets" {
  tab = visit_desktop("/?magnets=4&planet=1")
  for _ in 0..2 { tab.press_in("Hint", "enter") }
  expect hints(tab) == 2
  put_magnet(tab, at(1.0, 0.0), at(1.0, -2.0), 4)
  put_magnet(tab, at(-1.0, 0.0), at(-1.0, -2.0), 4)
  put_magnet(tab, at(-2.0, 0.0), at(-1.0, 1.0), 3)
  put_magnet(tab, at(0.0, 0.0), at(2.0, 1.0), 2)
  tab.click("Reveal")
  expect status(tab).starts_with("You found all 4 magnets, with 2 hints!")
  wait(1s)
  tab.click("Try another")
  wait(250ms)
  expect tab.address().starts_with("/?magnets=4&") and hints(tab) == 0
  expect descriptions(tab)[0].starts_with("The mystery planet. Puff 1:")
  expect [-2.0, -1.0, 0.0, 1.0].all(x => shows_magnet(tab, :yours, at(x, 0.0), -90.0))
  cover = color_at(tab, :mystery, at(0.5, 0.2))
  expect cover.b > cover.r
}

test "the verdict counts several magnets that were only turned wrong" {
  tab = visit_desktop(two_magnets)
  put_magnet(tab, at(0.0, 0.0), at(0.0, 1.0), 0)
  put_magnet(tab, at(-1.0, 0.0), at(0.0, -2.0), 0)
  tab.click("Reveal")
  tab.click("Reveal them")
  expect status(tab)
    == "You found 0 of 2 magnets. 2 magnets were in the right place but facing the wrong way. Outlines in your planet show what's still missing."
}
