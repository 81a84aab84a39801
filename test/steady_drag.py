#!/usr/bin/env python3
"""Checks that the planets keep still while a piece is held, and that it ends where it's let go.

A page test's pointer follows an element wherever that goes, but a real one keeps to the screen. So
this runs the built site in Chromium.
"""
from chromium import Tab, serve_site


class DragTab(Tab):
    def open(self, width, height, font_size, is_touch):
        """Starts with the storm on, and the magnet facing the right way, two points from home."""
        self.screen, self.is_touch = f"{width} by {height}, at {font_size} pixels", is_touch
        self.visit("about:blank")
        self.set_screen(width, height, font_size, is_touch)
        self.visit(f"{site}/?magnets=1&planet=1")
        self.press(*"rrrrs")

    def scroll_to_bottom(self):
        self.run("scrollTo({top: 1e6, behavior: 'instant'})")
        self.settle()

    def skies(self):
        return self.run("""[...document.querySelectorAll("canvas")]
            .map(it => it.getBoundingClientRect()).map(it => [it.x, it.y, it.width])""")

    def pointer(self, step, x, y):
        if self.is_touch:
            kind = {"down": "touchStart", "move": "touchMove", "up": "touchEnd"}[step]
            fingers = [] if step == "up" else [{"x": x, "y": y}]
            self.call("Input.dispatchTouchEvent", type=kind, touchPoints=fingers)
        else:
            kind = {"down": "mousePressed", "move": "mouseMoved", "up": "mouseReleased"}[step]
            self.call("Input.dispatchMouseEvent", type=kind, x=x, y=y, button="left", clickCount=1)
        self.settle()

    def drag(self, points):
        """Goes through points of your planet as it first lay. Returns the messages on the way."""
        before, messages = self.skies(), set()
        left, top, size = before[1]
        pixels = [(left + (x + 6) * size / 12, top + (y + 6) * size / 12) for x, y in points]
        for i, pixel in enumerate(pixels):
            self.pointer("move" if i else "down", *pixel)
            assert self.skies() == before, f"{self.screen}: {before} jumped to {self.skies()}"
            messages.update(self.texts(".message"))

        self.pointer("up", *pixels[-1])
        return messages

    def guess(self):
        return self.run("document.querySelector('#sky-yours').ariaLabel").split(". ")[1]


def drag_home(width, font_size, moves):
    with DragTab() as tab:
        tab.open(width, 740, font_size, is_touch=True)
        tab.scroll_to_bottom()
        tab.drag([(0, 2 * i / moves) for i in range(moves + 1)])
        assert tab.guess() == "A magnet is in column 3, row 5, facing down"
        assert tab.texts(".message strong") == ["All 4 observations fit."]


with serve_site() as site:
    for case in [(360, 16, 8), (360, 16, 24), (320, 16, 8), (360, 24, 8), (320, 24, 8)]:
        drag_home(*case)
