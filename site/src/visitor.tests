// Steps for page tests, which give places in the planet's own units.
import test_tabs { BrowserTab, TestColor, css, open_blank_tab, wait }
import ./vector { Vector }
import ./world { Side }

// This planet hides one magnet, at (0, 2), facing down.
pub const one_magnet = "/?magnets=1&planet=1"

// This one hides (0, 1) facing up and left, and (0, -2) facing down and left.
pub const two_magnets = "/?magnets=2&planet=1"

pub const three_magnets = "/?magnets=3&planet=1"

pub fn visit(address: Str) -> BrowserTab {
  tab = open_blank_tab()
  tab.set_frame_rate(4)
  tab.visit(address)
  tab
}

// A touch screen has larger buttons.
pub fn visit_by_touch(address: Str) -> BrowserTab {
  tab = test_tabs.open_blank_tab(browser: "phone")
  tab.add_touch_screen()
  tab.set_frame_rate(4)
  tab.visit(address)
  tab
}

// A desktop's window, where the page has its usual look.
pub fn visit_desktop(address: Str) -> BrowserTab {
  tab = visit_still(address)
  tab.resize(1280, 900)
  tab
}

// With less motion, every frame is the same, and nothing has to be waited for.
pub fn visit_still(address: Str) -> BrowserTab {
  tab = visit(address)
  tab.set_reduced_motion(true)
  tab
}

// The same in a large window, where a letter is many pixels wide.
pub fn visit_close_up(address: Str) -> BrowserTab {
  tab = visit_still(address)
  tab.resize(1600, 1100)
  expect sky_of(tab, :yours).width == close_up_width
  tab
}

pub const close_up_width = 772.0

pub fn canvas(side: Side) -> Text { css("#sky-{side.name}") }

// One planet's canvas. It's measured just once, since some tests read thousands of its pixels.
pub data Sky { tab: BrowserTab, side: Side, width: F64 }

pub fn sky_of(tab: BrowserTab, side: Side) -> Sky {
  Sky { tab, side, width: tab.bounding_box(canvas(side)).width }
}

pub fn Sky.pixel_of(self, point: Vector) -> Vector {
  (point + Vector { x: 6.0, y: 6.0 }) * (@width / 12.0)
}

pub fn Sky.color_at(self, point: Vector) -> TestColor {
  pixel = @pixel_of(point)
  @tab.color_at(canvas(@side), pixel.x, pixel.y)
}

pub fn color_at(tab: BrowserTab, side: Side, point: Vector) -> TestColor {
  sky_of(tab, side).color_at(point)
}

pub fn colors_at(tab: BrowserTab, side: Side, points: [Vector]) -> List<TestColor> {
  sky = sky_of(tab, side)
  points.map(point => sky.color_at(point))
}

pub fn is_pink(color: TestColor) -> Bool {
  color.r > 170 and color.r > color.g + 40 and color.b > color.g
}

pub fn is_green(color: TestColor) -> Bool {
  color.g > 170 and color.g > color.r + 40 and color.g > color.b
}

// Whether a magnet is drawn at a point with its north pole toward an angle, in degrees.
pub fn shows_magnet(tab: BrowserTab, side: Side, point: Vector, degrees: F64) -> Bool {
  wait(250ms)
  to_north = Vector.polar(degrees.to_radians(), 0.41)
  is_pink(color_at(tab, side, point + to_north)) and is_green(color_at(tab, side, point - to_north))
}

// The color of the aurora at a bearing, in degrees clockwise from the right. Its foot is white. Its
// color is read from its glow underground, where no stream or house can get in the way.
pub fn aurora_at(tab: BrowserTab, side: Side, degrees: F64) -> Text {
  foot = color_at(tab, side, Vector.polar(degrees.to_radians(), 3.1))
  if min(foot.r, foot.g) < 240 { return "none" }
  glow = color_at(tab, side, Vector.polar(degrees.to_radians(), 2.85))
  if glow.r > glow.g { "pink" } else { "green" }
}

pub fn shows_needle(tab: BrowserTab, side: Side, compass: Vector, degrees: F64) -> Bool {
  is_pink(color_at(tab, side, compass + Vector.polar(degrees.to_radians(), 0.17)))
}

pub fn bars(tab: BrowserTab) -> List<Text> { tab.texts(css(".bars li")) }
pub fn status(tab: BrowserTab) -> Text { tab.texts(css(".message")).join("") }

pub fn worst_bar(tab: BrowserTab) -> Text { tab.name_of(css(".worst .bar")) }
pub fn trend(tab: BrowserTab) -> Text { tab.texts(css(".trend strong")).join("") }

// What a screen reader hears of both planets: every magnet, reading and hint.
pub fn descriptions(tab: BrowserTab) -> List<Text> {
  Side.all.map(side => tab.name_of(canvas(side)))
}

// That, and all that the readout says about the round.
pub fn round_on_show(tab: BrowserTab) -> List<Text> {
  descriptions(tab) + bars(tab) + [status(tab)]
}

// Whether the amber ring of the mismatch marker is round a point. The ring has gaps, and it's wider
// for a compass.
pub fn is_marked(tab: BrowserTab, side: Side, point: Vector) -> Bool {
  wait(250ms)
  [0.45, 0.72].any(radius => {
    [0.3, 1.1].any(angle => {
      color = color_at(tab, side, point + Vector.polar(angle, radius))
      color.r > 220 and 160 < color.g < 215 and color.b < 110
    })
  })
}

pub fn point_at(tab: BrowserTab, side: Side, point: Vector) {
  pixel = sky_of(tab, side).pixel_of(point)
  tab.point_at(canvas(side), pixel.x, pixel.y)
}

// Presses at the first point, and drags through the rest without letting go.
pub fn hold(tab: BrowserTab, side: Side, points: [Vector]) {
  point_at(tab, side, points[0])
  tab.pointer_down()
  for point in points[1..] { point_at(tab, side, point) }
}

pub fn drag_through(tab: BrowserTab, side: Side, points: [Vector]) {
  hold(tab, side, points)
  tab.pointer_up()
}

pub fn tap(tab: BrowserTab, side: Side, point: Vector) { drag_through(tab, side, [point]) }

pub fn finger_down(tab: BrowserTab, point: Vector, finger: Int = 1, side: Side = :yours) {
  pixel = sky_of(tab, side).pixel_of(point)
  tab.finger_down(canvas(side), pixel.x, pixel.y, finger: finger)
}

pub fn finger_move(tab: BrowserTab, point: Vector, finger: Int = 1, side: Side = :yours) {
  pixel = sky_of(tab, side).pixel_of(point)
  tab.finger_move(canvas(side), pixel.x, pixel.y, finger: finger)
}

// Presses each key in turn, as in `press_all(tab, "down shift+r")`.
pub fn press_all(tab: BrowserTab, keys: Str) {
  for key in keys.split(' ') { tab.press(key) }
}

pub fn tags(tab: BrowserTab) -> Text { tab.texts(css(".bars .tag")).join("") }

pub fn hints(tab: BrowserTab) -> Int {
  tab.name_of(canvas(:mystery)).split('.').list().count(it => it.contains("is buried"))
}

// Selects a probe by its bar, as in `select(tab, "Puff 1")`.
pub fn select(tab: BrowserTab, title: Str) {
  tab.click(css(".bars button[aria-label^='{title},']"))
}

pub fn remove(tab: BrowserTab, title: Str) {
  select(tab, title)
  tab.click("Remove {title}")
}

pub fn remove_opening_probes(tab: BrowserTab) {
  for title in ["Puff 1", "Puff 2", "Compass A"] { remove(tab, title) }
}

pub fn solve_one_magnet(tab: BrowserTab) {
  drag_through(tab, :yours, [Vector {}, Vector { y: 2.0 }])
  drag_through(tab, :yours, [Vector { y: 1.2 }, Vector { y: 4.0 }])
}

// The number on the storm's bar, which there's none of while it's off.
pub fn storm_reading(tab: BrowserTab) -> Text { tab.texts(css("li:has(.tag-storm)")).join("") }

// Leaves nothing on a new planet but the storm.
pub fn with_storm_alone(take tab: BrowserTab) -> BrowserTab {
  remove_opening_probes(tab)
  tab.click("Storm")
  wait(500ms)
  tab
}
