#!/usr/bin/env python3
"""Checks that the planets keep still while a piece is held, and that it ends where it's let go.

A page test's pointer follows an element wherever that goes, but a real one keeps to the screen. So
this runs the built site in Chromium.
"""
import json, math

from chromium import Tab, serve_site


class DragTab(Tab):
    def open(self, width, height, font_size, is_touch):
        """Starts with the storm on, and the magnet facing the right way, two points from home."""
        self.screen, self.is_touch = f"{width} by {height}, at {font_size} pixels", is_touch
        self.run("sessionStorage.clear()")
        self.set_screen(width, height, font_size, is_touch)
        self.visit(f"{site}/?magnets=1&planet=1")
        self.press(*"rrrrs")

    def scroll_to_bottom(self):
        self.run("scrollTo({top: 1e6, behavior: 'instant'})")
        self.settle()

    def skies(self):
        return self.run("""[...document.querySelectorAll("canvas")]
            .map(it => it.getBoundingClientRect()).map(it => [it.x, it.y, it.width])""")

    def pointer(self, step, x, y):
        if self.is_touch:
            kind = {"down": "touchStart", "move": "touchMove", "up": "touchEnd"}[step]
            fingers = [] if step == "up" else [{"x": x, "y": y}]
            self.call("Input.dispatchTouchEvent", type=kind, touchPoints=fingers)
        else:
            kind = {"down": "mousePressed", "move": "mouseMoved", "up": "mouseReleased"}[step]
            self.call("Input.dispatchMouseEvent", type=kind, x=x, y=y, button="left", clickCount=1)
        self.settle()

    def drag(self, points):
        """Goes through points of your planet as it first lay. Returns the messages on the way."""
        before, messages = self.skies(), set()
        left, top, size = before[1]
        pixels = [(left + (x + 6) * size / 12, top + (y + 6) * size / 12) for x, y in points]
        for i, pixel in enumerate(pixels):
            self.pointer("move" if i else "down", *pixel)
            assert self.skies() == before, f"{self.screen}: {before} jumped to {self.skies()}"
            messages.update(self.texts(".message"))

        self.pointer("up", *pixels[-1])
        return messages

    def fit_window_to_page(self, width, font_size):
        """Then a longer message would bring a scroll bar."""
        self.set_screen(width, 300, font_size)
        self.set_screen(width, self.run("document.documentElement.scrollHeight"), font_size)

    def probes(self):
        stored = json.loads(self.run("Object.values(sessionStorage)[0]"))
        return [(it["at"]["x"], it["at"]["y"]) for it in stored["rounds"][0]["bench"]["probes"]["all"]]


def drag_home(tab, width, font_size, moves):
    tab.open(width, 740, font_size, is_touch=True)
    tab.scroll_to_bottom()
    tab.drag([(0, 2 * i / moves) for i in range(moves + 1)])
    assert tab.guess() == "A magnet is in column 3, row 5, facing down"
    assert tab.texts(".message strong") == ["All 4 observations fit."]


def drag_every_piece(tab, get_ready):
    """Between them, these pass through the shortest message and the longest."""
    messages = set()

    def drag(*points):
        get_ready()
        messages.update(tab.drag(points))

    drag((0, 0), (0, 2), (2, -1), (0, 2))
    assert tab.guess() == "A magnet is in column 3, row 5, facing down"
    drag((0, 2.8), (1, 3), (0, 4), (1, 3))
    assert tab.guess() == "A magnet is in column 3, row 5, facing down and right"
    drag((0, 2), (0, 0))
    drag((0, 4.2), (0, -5.4), (4, 2), (1, -5.4))
    drag((4.2, 0), (0, -3.6), (5, 5), (3.5, -3.5))
    wanted = [(3.5, -3.5), (-4.2, 0), (1, -5.4)]
    if not tab.is_touch:
        drag((-3, -5), (-5, 3))  # The press itself releases a puff, and adds a bar.
        wanted.append((-5, 3))

    assert all(math.dist(*pair) < 0.05 for pair in zip(tab.probes(), wanted, strict=True))
    assert min(map(len, messages)) < 80 and max(map(len, messages)) > 110, messages


def taps_keep_the_page_still(tab):
    """The last of these shortens the message. A jump then would send one more tap astray."""
    tab.open(360, 740, 16, is_touch=True)
    tab.press("ArrowDown", "ArrowDown", *"rrrrrr")
    tab.scroll_to_bottom()
    before = tab.skies()
    for _ in range(2):
        tab.drag([(0, 2)])
    assert tab.texts(".message strong") == ["All 4 observations fit."] and tab.skies() == before


with serve_site() as site, DragTab() as tab:
    for case in [(360, 16, 8), (360, 16, 24), (320, 16, 8), (360, 24, 8), (320, 24, 8)]:
        drag_home(tab, *case)

    # There's a screen for each layout, with the readout under the planets or beside them.
    for screen in [
        (320, 740, 24, True), (344, 740, 16, False), (430, 900, 20, True), (760, 640, 24, True),
        (1000, 1100, 24, False), (1100, 620, 24, True),
    ]:
        tab.open(*screen)
        drag_every_piece(tab, tab.scroll_to_bottom)

    tab.open(400, 740, 20, is_touch=False)
    drag_every_piece(tab, lambda: tab.fit_window_to_page(400, 20))
    taps_keep_the_page_still(tab)
