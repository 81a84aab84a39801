// Reads the storm back from the canvases.
import test_tabs { BrowserTab, wait }
import ../helpers { at }
import ../picture { cross_at }
import ../visitor { color_at, one_magnet, press_all, visit, visit_close_up, with_storm_alone }
import ../world { Side }

with test_tabs

// A bearing is in degrees, clockwise from 12 o'clock.
fn above(bearing: F64, height: F64) -> Vector {
  at(bearing.to_radians().sin(), -bearing.to_radians().cos()) * (3.1 + height)
}

fn light_at(tab: BrowserTab, side: Side, bearing: F64, height: F64) -> Text {
  color = color_at(tab, side, above(bearing, height))
  if color.r > color.g + 30 and color.b > color.g { return "pink" }
  if color.g > color.r + 45 { return "green" }
  if max(color.r, color.g) < 120 { "dark" } else { "something else" }
}

// What's seen at steps of 0.3° along an arc, which takes in a dash and a gap.
fn lights_along(tab: BrowserTab, side: Side, bearing: F64, height: F64) -> List<Text> {
  seen = List.filled_by(17, i => light_at(tab, side, bearing + F64(i - 8) * 0.3, height))
  ["pink", "green", "dark"].filter(it => seen.has(it)).map(it => "{it}")
}

test "each planet has its own curtain, on one scale" {
  set_time_limit(120s)

  tab = with_storm_alone(visit_close_up(one_magnet))
  expect [165.0, 195.0].all(it => light_at(tab, :mystery, it, 0.5) == "pink")
  expect [1.7, 2.4].map(it => light_at(tab, :mystery, 180.0, it)) == ["pink", "dark"]
  for bearing in [0.0, 45.0, 90.0, 150.0, 210.0, 270.0, 315.0] {
    expect [0.19, 0.8].map(it => light_at(tab, :mystery, bearing, it)) == ["green", "dark"]
  }

  for (bearing, light) in [(0.0, "pink"), (320.0, "pink"), (140.0, "green"), (220.0, "green")] {
    expect [0.38, 0.9].map(it => light_at(tab, :yours, bearing, it)) == [light, "dark"]
  }

  expect [90.0, 270.0].all(it => light_at(tab, :yours, it, 0.22) == "dark")
  tab.press("s")
  wait(250ms)
  expect light_at(tab, :mystery, 180.0, 1.7) == "dark"
    and light_at(tab, :yours, 0.0, 0.38) == "dark"
}

// The mystery planet's curtain is 0.35 tall at 3 o'clock, and 1.89 at 6 o'clock.
test "your planet has the mystery planet's curtain as a dashed outline, which yours can fill" {
  set_time_limit(120s)

  tab = with_storm_alone(visit_close_up(one_magnet))
  expect lights_along(tab, :yours, 90.0, 0.35) == ["green", "dark"]
  expect lights_along(tab, :yours, 180.0, 1.87) == ["pink", "dark"]
  expect lights_along(tab, :yours, 180.0, 1.7) == ["dark"]
  expect lights_along(tab, :mystery, 180.0, 1.85) == ["pink"]

  visitor.solve_one_magnet(tab)
  wait(250ms)
  expect lights_along(tab, :yours, 180.0, 1.7) == ["pink"]
  expect lights_along(tab, :yours, 180.0, 2.3) == ["dark"]
  for point in [above(180.0, 1.5), above(90.0, 0.2), above(230.0, 0.3)] {
    expect color_at(tab, :yours, point) == color_at(tab, :mystery, point)
  }
}

test "both curtains show in the reveal, along with the field lines" {
  tab = with_storm_alone(visit_close_up(one_magnet))
  visitor.solve_one_magnet(tab)
  tab.click("Reveal")
  wait(500ms)
  for side in Side.all {
    expect light_at(tab, side, 177.0, 1.5) == "pink" and light_at(tab, side, 130.0, 0.4) == "green"
    expect List
      .filled_by(40, i => color_at(tab, side, at(0.8 + F64(i) * 0.025, 5.7)))
      .any(color => color.b > 80 and color.g > 60)
  }
}

test "puffs' auroras and needles show through the storm, and a tap on it releases a puff" {
  tab = visit(one_magnet)
  tab.press("s")
  wait(4s)
  expect visitor.aurora_at(tab, :mystery, -10.0) == "green"
  expect visitor.aurora_at(tab, :mystery, 86.0) == "pink"
  expect visitor.aurora_at(tab, :mystery, 100.0) == "none"
  expect visitor.shows_needle(tab, :mystery, at(0.0, 4.2), 90.0)
  expect not visitor.shows_needle(tab, :mystery, at(0.0, 4.2), -90.0)
  visitor.tap(tab, :mystery, above(130.0, 0.5))
  expect visitor.tags(tab) == "12A3"
}

test "the curtain shimmers, except for someone who has asked for less motion" {
  tab = with_storm_alone(visit_close_up(one_magnet))
  for is_still in [true, false] {
    tab.set_reduced_motion(is_still)
    wait(250ms)
    points = List.filled_by(8, i => above(176.0 + F64(i) * 0.3, 1.5))
    before = points.map(it => color_at(tab, :mystery, it))
    wait(750ms)
    expect (points.map(it => color_at(tab, :mystery, it)) == before) == is_still
  }
}

fn crosses(tab: BrowserTab, side: Side) -> List<Text> {
  seen = List.filled_by(72, place => (place * 5, cross_at(tab, side, above(F64(place * 5), 0.0))))
  seen.filter(it => it.1 != :nothing).map(((bearing, look)) => "{look.name} at {bearing}")
}

test "a dark run on your planet has one cross, and the mystery planet doesn't show it" {
  set_time_limit(120s)

  tab = with_storm_alone(visit_close_up(visitor.two_magnets))
  press_all(tab, "up up shift+r shift+r shift+r")
  wait(250ms)
  expect crosses(tab, :yours) == ["white at 115"] and crosses(tab, :mystery) == []
}

test "a dark run through 12 o'clock has one cross, and so does its outline" {
  set_time_limit(120s)

  tab = with_storm_alone(visit_close_up("/?magnets=2&planet=142"))
  expect visitor.storm_reading(tab) == "136°"
  expect [335.0, 350.0, 10.0, 25.0].all(it => light_at(tab, :mystery, it, 0.26) == "dark")
  expect crosses(tab, :mystery) == ["white at 0"] and crosses(tab, :yours) == ["gray at 0"]
}

test "where the field only runs along the ground, there's no cross" {
  tab = with_storm_alone(visit_close_up(one_magnet))
  expect [90.0, 270.0].all(it => cross_at(tab, :yours, above(it, 0.0)) == :nothing)
}

// In the reveal, the outline runs along the first word of puff 1's "too weak".
test "the outline doesn't strike through a caption" {
  tab = visit_close_up(visitor.two_magnets)
  press_all(tab, "up up shift+r shift+r shift+r")
  for label in ["Reveal", "Reveal them"] { tab.click(label) }
  wait(500ms)
  word = List.filled_by(16, i => at(0.6 + F64(i) * 0.025, 3.8))
  calm = word.map(it => color_at(tab, :yours, it))
  expect calm.any(it => it.r > 150)

  tab.press("s")
  wait(500ms)
  for i, point in word { expect color_at(tab, :yours, point).g < calm[i].g + 40 }
}
