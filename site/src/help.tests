import test_tabs { css, role }
import ./visitor { one_magnet, visit }

with test_tabs

test "the help teaches the storm with two pictures, which fit a phone" {
  tab = visit(one_magnet)
  tab.resize(340, 700)
  tab.click("How it works")
  expect tab.has_text(role(:dialog), "Pink lies over a north pole")
  expect tab.texts(css("figcaption"))
    == ["A tall, narrow glow means a magnet close below.", "A low, wide glow means a deep one."]
  expect not tab.overflows_horizontally(role(:dialog))

  [close, deep] = tab.bounding_boxes(css("polygon.north")) else panic("each has one pink glow")
  expect close.y < deep.y - 15.0 and close.width < deep.width / 2.0

  // Each is over its magnet's north pole.
  for i, pole in tab.bounding_boxes(css(".north rect")) {
    expect [close, deep][i].y < pole.y < tab.bounding_boxes(css(".south rect"))[i].y
  }
}

test "the help mentions Just one, and lists its key" {
  tab = visit(one_magnet)
  tab.click("How it works")
  expect tab.has_text(role(:dialog), "press Just one to hide the others")
  expect tab.has_text(role(:dialog), "The worst fit still shows in the marker's ring.")
  tab.click("Keyboard")
  expect tab.texts(css("details"))[0].contains("Turn “Just one” on or off O ")
}
