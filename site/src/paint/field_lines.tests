import test_tabs { BrowserTab, wait }
import ../helpers { at, faded_ends, field_of, magnet }
import ../magnets { Magnet }
import ../picture { is_in_view, line_cross_at }
import ../visitor { color_at, one_magnet, press_all, visit, visit_still }
import ../world { Side, sky_reach }

with test_tabs

expect corner_distance > at(sky_reach, sky_reach).length()

// The probes are removed first, so that nothing but the field is drawn in the sky.
fn reveal_bare(tab: BrowserTab) {
  visitor.remove_opening_probes(tab)
  tab.click("Reveal")
  tab.click("Reveal them")
}

// The bare sky's blue is 26. A dot's or a line's is about 100, and a cross's is about 230.
fn blue_at(tab: BrowserTab, side: Side, point: Vector) -> Int { color_at(tab, side, point).b }

const corners = [at(-5.8, -5.8), at(5.8, -5.8), at(-5.8, 5.8), at(5.8, 5.8)]

// Whether there's a dot at a point, with bare sky between it and the next.
fn shows_dot(tab: BrowserTab, side: Side, point: Vector) -> Bool {
  blue_at(tab, side, point) > 55 and blue_at(tab, side, point + at(0.1, 0.1)) < 45
}

// A cross that's nearer than this to the edge can't be read whole.
const margin = 0.1

fn in_view(points: [Vector]) -> List<Vector> { points.filter(it => is_in_view(it, margin)) }

// Reads back each line of a field where it's furthest out, and the cross of each that fades.
fn expect_lines(tab: BrowserTab, side: Side, magnets: [Magnet]) {
  halves = FieldMap.of(field_of(magnets)).lines.flat_map(line => [line.against, line.along])
  for half in halves {
    outermost = in_view(half.points).max_by(point => point.length()) else continue
    if outermost.length() > 4.5 { expect blue_at(tab, side, outermost) > 55 }
    if half.ending == :faded and is_in_view(half.end(), margin) {
      expect line_cross_at(tab, side, half.end()) == :blue
    } else {
      expect outermost.length() < 4.5 or line_cross_at(tab, side, outermost) == :nothing
    }
  }

  // Otherwise no cross would have been looked for.
  expect halves.any(half => half.ending == :faded and is_in_view(half.end(), margin))
}

// A lone magnet is too weak from 6.9 away, which takes in all four corners on both planets.
test "the reveal reaches every corner, and dots the sky only where the field is too weak" {
  tab = visit(one_magnet)
  expect not Side.all.any(side => corners.any(corner => shows_dot(tab, side, corner)))
  reveal_bare(tab)
  wait(3s)
  for side in Side.all {
    for corner in corners { expect shows_dot(tab, side, corner) }
  }

  top = List.filled_by(7, i => at(F64(i - 3) * 0.8, -5.4))
  expect top.all(point => shows_dot(tab, :mystery, point))
  expect top.count(point => blue_at(tab, :yours, point) < 45) >= 4
}

test "every line of a lone magnet's field is drawn, and each that fades ends at a cross" {
  set_time_limit(120s)

  tab = visit(one_magnet)
  reveal_bare(tab)
  wait(3s)
  expect_lines(tab, :mystery, [magnet(0, 2, :down)])
  expect_lines(tab, :yours, [magnet(0, 0, :up)])
}

test "the field of four magnets is drawn whole, and at once with reduced motion" {
  set_time_limit(120s)

  tab = visit_still("/?magnets=4&planet=1")
  reveal_bare(tab)
  wait(500ms)
  hidden = [
    magnet(1, -2, :down), magnet(-1, 1, :down_right), magnet(2, 1, :right), magnet(-1, -2, :down),
  ]
  expect_lines(tab, :mystery, hidden)
}

test "the field is drawn again at the new size when the window changes" {
  tab = visit(one_magnet)
  reveal_bare(tab)
  wait(3s)
  tab.resize(1600, 1100)
  wait(500ms)
  for side in Side.all {
    for corner in corners { expect shows_dot(tab, side, corner) }
  }
}

test "a line that fades by the marker's ring still ends at a cross" {
  tab = visit(one_magnet)
  reveal_bare(tab)
  visitor.tap(tab, :mystery, at(0.0, -4.05))
  wait(3s)
  end = in_view(faded_ends([magnet(0, 2, :down)]))
    .first_where(it => it.y < 0.0 and 0.3 < it.x < 0.8)
  expect line_cross_at(tab, :mystery, end else panic("a line fades there")) == :blue
}

// From a cross, these are the places for a marked compass that put each part of it on the cross.
const covers = [
  ("dial", at(0.0, 0.0)),
  ("selection", at(0.0, 0.5)),
  ("marker's ring", at(0.0, 0.72)),
  ("flag", at(0.0, 1.26)),
]

test "no part of a compass or its marker hides any cross of the reveal" {
  set_time_limit(120s)

  tab = visit_still(one_magnet)
  reveal_bare(tab)
  tab.click("Compass")
  visitor.hold(tab, :mystery, [at(0.0, 4.2)])
  var hiding = Set<Text>()
  for (side, lone) in [(Side.mystery, magnet(0, 2, :down)), (Side.yours, magnet(0, 0, :up))] {
    ends = in_view(faded_ends([lone])).filter(end => end.x > 0.0 and end.y < 0.0)
    expect ends.size > 2
    for end in ends {
      for (part, offset) in covers {
        visitor.point_at(tab, :mystery, end + offset)
        wait(250ms)
        if line_cross_at(tab, side, end) != :blue { _ = hiding.add(part) }
      }
    }
  }

  expect hiding == Set<Text>()
}

test "your magnets and their knob don't hide the cross in a dead spot between them" {
  tab = visit_still(visitor.two_magnets)
  reveal_bare(tab)
  press_all(tab, "up shift+r shift+r shift+r m r")
  wait(500ms)
  ends = in_view(faded_ends([magnet(0, -1, :down_left), magnet(-1, 0, :up_right)]))
  between = ends.first_where(end => end.distance_to(at(-0.5, -0.5)) < 0.01)
  expect line_cross_at(tab, :yours, between else panic("a line fades there")) == :blue
}
