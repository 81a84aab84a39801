#!/usr/bin/env python3
"""Checks that Back and Forward show each round as it was last left in the tab.

A browser keeps the pages of a tab's history alive in its back/forward cache, each with the state that
it had. A page test loads them afresh, so this runs the built site in Chromium.
"""
from chromium import Tab, serve_site


class HistoryTab(Tab):
    def open(self, magnets, planet):
        self.visit(f"{site}/?magnets={magnets}&planet={planet}")

    def reload(self):
        self.navigate("Page.reload")

    def go(self, *steps):
        """A step of -1 is Back, and 1 is Forward."""
        for step in steps:
            history = self.call("Page.getNavigationHistory")
            entry = history["entries"][history["currentIndex"] + step]
            self.navigate("Page.navigateToHistoryEntry", entryId=entry["id"])

    def is_from_cache(self):
        return self.run("window.isLeft === false")

    def guess(self):
        return self.run("document.querySelector('#sky-yours').ariaLabel").split(". ")[1]

    def outcome(self):
        return self.texts(".message strong")[0], len(self.texts(".bars li")), self.guess()


def expect(found, wanted):
    assert found == wanted, f"The page has {found}, and should have {wanted}"


def open_one_planet_twice(tab):
    for number in [1, 2, 1]:
        tab.open(number, number)


def back_keeps_a_win(tab):
    open_one_planet_twice(tab)
    tab.press("ArrowDown", "ArrowDown", *"rrrrpp")
    tab.click("Reveal")
    tab.go(-1, -1)
    assert tab.is_from_cache()
    won = ("You found the magnet!", 5)
    expect(tab.outcome(), (*won, "A magnet is in column 3, row 5, facing down"))
    tab.press("r")
    tab.reload()
    expect(tab.outcome(), (*won, "A magnet is in column 3, row 5, facing down and left"))


def forward_keeps_a_move(tab):
    open_one_planet_twice(tab)
    tab.go(-1, -1)
    tab.press("ArrowDown", "ArrowDown")
    tab.go(1, 1)
    assert tab.is_from_cache()
    expect(tab.guess(), "A magnet is in column 3, row 5, facing up")
    expect(tab.texts(".degrees"), ["96°", "96°", "180°"])


with serve_site() as site:
    for check in [back_keeps_a_win, forward_keeps_a_move]:
        with HistoryTab() as tab:
            check(tab)
