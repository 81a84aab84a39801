// What a press inside the mystery planet brings up.
import test_tabs { BrowserTab, css, wait }
import ./helpers { at }
import ./visitor { canvas, finger_down, one_magnet, press_all, status, tags, tap, visit }

with test_tabs

test "poking the cover explains it once, and changes nothing" {
  tab = visit(one_magnet)
  tap(tab, :mystery, at(0.0, 0.0))
  tap(tab, :mystery, at(1.0, 0.0))
  expect tab.count(css(".toast", showing: "The magnets in there are hidden.")) == 1
  expect tags(tab) == "12A" and tab.is_disabled("Undo")
}

fn notices(tab: BrowserTab) -> Int { tab.count(css(".toast")) }

test "after a win, a press on the magnet in the mystery planet doesn't say that it's hidden" {
  tab = visit(one_magnet)
  tap(tab, :mystery, at(0.0, 2.0))
  expect notices(tab) == 1
  wait(6s)
  press_all(tab, "down down r r r r")
  tab.click("Reveal")
  tap(tab, :mystery, at(0.0, 2.0))
  expect status(tab).starts_with("You found the magnet!")
  expect notices(tab) == 0 and tags(tab) == "12A"
}

test "the mystery planet brings a notice just while it's covered, however the round has gone" {
  set_time_limit(120s)

  for wins in [false, true] {
    for is_reloaded in [false, true] {
      tab = visit(one_magnet)
      if wins { visitor.solve_one_magnet(tab) }
      tab.click("Reveal")
      if not wins { tab.click("Reveal them") }
      if is_reloaded { tab.reload() }
      wait(1s)
      for point in [at(0.0, 2.0), at(0.0, 0.0), at(-2.1, -2.1)] {
        tap(tab, :mystery, point)
        finger_down(tab, point, side: :mystery)
        tab.finger_up()
        expect notices(tab) == 0 and tags(tab) == "12A" and not offers_help(tab)
      }

      tab.click(if wins { "Try 2 magnets" } else { "Try another" })
      tap(tab, :mystery, at(0.0, 0.0))
      expect notices(tab) == 1 and offers_help(tab)
      tab.close()
    }
  }
}

fn offers_help(tab: BrowserTab) -> Bool {
  tab.attribute(canvas(:mystery), "style")?.contains("cursor: help") else false
}
