// Reads the labels back from the canvases, wherever they've been put.
import test_tabs { css, wait }
import ../helpers { at, faded_ends, magnet }
import ../picture { Probe, amber, cross_at, has_whole_tag, is_blank, is_in_view, whole_flag }
import ../vector { Vector }
import ../visitor { Sky, color_at, one_magnet, sky_of, tap, visit_close_up }

with test_tabs

// Whether gray letters run from end to end of "too weak", with no part of the marker behind them.
fn has_whole_caption(sky: Sky, cross: Vector) -> Bool {
  [-0.42, 0.42].any(down => {
    line = List.filled_by(68, i => sky.color_at(cross + at(F64(i - 34) * 0.02, down + 0.03)))
    line.chunks(17).all(part => part.any(it => it.g > 150)) and line.all(it => it.r < it.b + 60)
  })
}

test "a stream that fades just over its puff leaves the cross, the flag and the caption whole" {
  tab = visit_close_up(one_magnet)
  visitor.remove_opening_probes(tab)
  tap(tab, :mystery, at(0.0, -4.05))
  wait(500ms)
  for side in Side.all {
    expect cross_at(tab, side, at(0.0, -4.95)) == if side == :mystery { :white } else { :gray }
    expect whole_flag(sky_of(tab, side), :puff, at(0.0, -4.05)) is not none
  }

  expect has_whole_caption(sky_of(tab, :mystery), at(0.0, -4.95))
}

// One of these is so near the cross of the puff's own stream that their discs overlap.
test "no cross of the reveal touches the flag's words, and every one shows" {
  tab = visit_close_up(one_magnet)
  visitor.remove_opening_probes(tab)
  tap(tab, :mystery, at(3.0, -3.0))
  tab.click("Reveal")
  tab.click("Reveal them")
  wait(500ms)
  for (side, lone) in [(Side.mystery, magnet(0, 2, :down)), (Side.yours, magnet(0, 0, :up))] {
    expect whole_flag(sky_of(tab, side), :puff, at(3.0, -3.0)) is not none
    for end in faded_ends([lone]).filter(it => is_in_view(it * 1.02)) {
      tips = [at(-0.06, -0.06), at(0.06, -0.06), at(-0.06, 0.06), at(0.06, 0.06)]
      expect tips.all(tip => color_at(tab, side, end + tip).g > 150)
    }
  }
}

test "the tags of puffs in the corners, and of a selected compass, can be read whole" {
  tab = visit_close_up("/?magnets=3&planet=12")
  tap(tab, :mystery, at(5.8, 5.8))
  tap(tab, :mystery, at(5.8, -5.8))
  tab.click("Compass")
  tap(tab, :mystery, at(-5.0, 0.0))
  wait(500ms)
  expect tab.texts(css(".worst .tag")) == ["B"]
  for side in Side.all {
    expect has_whole_tag(sky_of(tab, side), :puff, at(5.6, 5.6))
    expect has_whole_tag(sky_of(tab, side), :puff, at(5.6, -5.6))
    expect has_whole_tag(sky_of(tab, side), :compass, at(-5.0, 0.0))
    expect whole_flag(sky_of(tab, side), :compass, at(-5.0, 0.0)) is not none
  }
}

// These take in the corners, the edges, the ground, and where either planet's field gives out.
const places = [
  at(4.2, 0.0), at(-5.6, 1.0), at(5.6, 5.6), at(-5.6, -5.6), at(0.0, 5.6), at(1.0, -5.6),
  at(0.0, -4.5), at(-0.5, -3.5), at(-3.0, -3.6), at(4.5, -2.5), at(5.0, -4.5), at(-4.4, 5.0),
]

// Drags a lone probe through those places, before the reveal and after it.
fn spoiled_labels(probe: Probe) -> List<Text> {
  tab = visit_close_up(one_magnet)
  visitor.remove_opening_probes(tab)
  if probe == :compass { tab.click("Compass") }

  var spoiled = List<Text>()
  for stage in ["before", "after"] {
    visitor.hold(tab, :mystery, [places[places.size - 1]])
    for place in places {
      visitor.point_at(tab, :mystery, place)
      wait(250ms)
      for side in Side.all {
        scene = "({place.x}, {place.y}), {side.name}, {stage}"
        if not has_whole_tag(sky_of(tab, side), probe, place) { spoiled.push("tag at {scene}") }
        if whole_flag(sky_of(tab, side), probe, place) is none { spoiled.push("flag at {scene}") }
      }
    }

    tab.pointer_up()
    if stage == "before" {
      tab.click("Reveal")
      tab.click("Reveal them")
    }
  }

  spoiled
}

test "wherever a puff is, its tag and its flag can be read" {
  set_time_limit(120s)

  // That one corner is too crowded, and the next test says what happens there.
  expect spoiled_labels(:puff) == ["flag at (5.6, 5.6), yours, after"]
}

// Your field's crosses are on both of the flag's ways out of this corner.
test "where no side of the ring is clear, the cross stays on top of the flag" {
  tab = visit_close_up(one_magnet)
  visitor.remove_opening_probes(tab)
  tap(tab, :mystery, at(5.6, 5.6))
  tab.click("Reveal")
  tab.click("Reveal them")
  wait(500ms)
  ends = faded_ends([magnet(0, 0, :up)])
  cross = ends.first_where(it => it.x > 0.0 and it.y > 5.5) else panic("a line fades there")
  expect is_blank(sky_of(tab, :yours), [at(cross.x - 0.3, 5.4), at(cross.x + 0.3, 5.4)], amber)
  expect [at(-0.05, -0.05), at(0.05, 0.05)].all(arm => color_at(tab, :yours, cross + arm).b > 150)
}

test "wherever a compass is, its tag and its flag can be read" {
  set_time_limit(120s)

  expect spoiled_labels(:compass) == []
}

test "the flag keeps still while streams arrive and the field spreads, and on a new selection" {
  set_time_limit(120s)

  tab = visit_close_up(one_magnet)
  tab.set_reduced_motion(false)
  visitor.remove_opening_probes(tab)
  tab.click("Reveal")
  tab.click("Reveal them")
  tap(tab, :mystery, at(0.0, -4.05))
  wait(250ms)
  first = Side.all.map(side => whole_flag(sky_of(tab, side), :puff, at(0.0, -4.05)))
  expect first.all(it => it is not none)
  for _ in 0..3 {
    wait(1s)
    expect Side.all.map(side => whole_flag(sky_of(tab, side), :puff, at(0.0, -4.05))) == first
    tab.press("m")
  }
}

test "an exit arrow doesn't hide the cross of an outline" {
  tab = visit_close_up("/?magnets=3&planet=12")
  tap(tab, :mystery, at(5.6, 5.6))
  wait(500ms)
  expect cross_at(tab, :yours, at(5.6, 5.6)) == :light_gray
}

test "a compass that's dragged over a dead one doesn't hide its cross" {
  tab = visit_close_up(one_magnet)
  tab.click("Compass")
  tap(tab, :mystery, at(0.0, -5.3))
  visitor.hold(tab, :mystery, [at(3.0, -5.0)])
  for offset in [at(0.0, 0.4), at(0.0, 0.5), at(0.38, -0.3), at(0.38, 0.38)] {
    visitor.point_at(tab, :mystery, at(0.0, -5.3) + offset)
    wait(250ms)
    expect cross_at(tab, :mystery, at(0.0, -5.3)) == :white
  }
}
