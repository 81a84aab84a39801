#!/usr/bin/env python3
"""Checks that Back and Forward show each round as it was last left in the tab.

A browser keeps the pages of a tab's history alive in its back/forward cache, each with the state that
it had. A page test loads them afresh, so this runs the built site in Chromium.
"""
import random

from chromium import Tab, serve_site


class HistoryTab(Tab):
    def __init__(self, keeps_pages):
        """Chromium drops a cached page that's sent a message, but another browser may keep it."""
        super().__init__()
        self.keeps_pages = keeps_pages
        if keeps_pages:
            self.call("Page.enable")
            silence = "BroadcastChannel.prototype.postMessage = () => {}"
            self.call("Page.addScriptToEvaluateOnNewDocument", source=silence)

    def open(self, magnets, planet):
        """The page puts the address in another order, so this always adds to the history."""
        self.visit(f"{site}/?planet={planet}&magnets={magnets}")

    def reload(self):
        self.navigate("Page.reload")

    def go(self, *steps):
        """A step of -1 is Back, and 1 is Forward."""
        for step in steps:
            history = self.call("Page.getNavigationHistory")
            entry = history["entries"][history["currentIndex"] + step]
            self.navigate("Page.navigateToHistoryEntry", entryId=entry["id"])

    def place_in_history(self):
        """This page's place, and the last one's. The blank page that the tab began with is 0."""
        history = self.call("Page.getNavigationHistory")
        return history["currentIndex"], len(history["entries"]) - 1

    def is_from_cache(self):
        return self.run("window.isLeft === false")

    def round(self):
        """Every magnet, reading and hint on both planets, and all that's said about them."""
        planets = self.run("[...document.querySelectorAll('canvas')].map(it => it.ariaLabel)")
        return planets + self.texts(".message, .bars li")

    def address(self):
        return self.run("location.search")

    def outcome(self):
        return self.texts(".message strong")[0], len(self.texts(".bars li")), self.guess()


def expect(found, wanted):
    assert found == wanted, f"The page has {found}, and should have {wanted}"


def open_one_planet_twice(tab):
    for number in [1, 2, 1]:
        tab.open(number, number)


def back_keeps_a_win(tab):
    open_one_planet_twice(tab)
    tab.press("ArrowDown", "ArrowDown", *"rrrrpp")
    tab.click("Reveal")
    tab.go(-1, -1)
    assert tab.is_from_cache() or not tab.keeps_pages
    won = ("You found the magnet!", 5)
    expect(tab.outcome(), (*won, "A magnet is in column 3, row 5, facing down"))
    tab.press("r")
    tab.reload()
    expect(tab.outcome(), (*won, "A magnet is in column 3, row 5, facing down and left"))


def forward_keeps_a_move(tab):
    open_one_planet_twice(tab)
    tab.go(-1, -1)
    tab.press("ArrowDown", "ArrowDown")
    tab.go(1, 1)
    assert tab.is_from_cache() or not tab.keeps_pages
    expect(tab.guess(), "A magnet is in column 3, row 5, facing up")
    expect(tab.texts(".degrees"), ["96°", "96°", "180°"])


def any_walk_shows_the_latest(tab):
    """Wanders through the history, playing as it goes, beside a plain record of each round."""
    dice, latest, out_of_date = random.Random(1), {}, 0
    left_showing = {}  # This goes by a page's place in the history.
    for _ in range(40):
        here, last = tab.place_in_history()
        ways = [step for step in [-1, 1] if 1 <= here + step <= last]
        step = dice.choice(["open", "reload"] + 3 * ways) if last else "open"
        if step == "open":
            tab.open(*dice.choice([(1, 1), (1, 1), (2, 1)]))
        elif step == "reload":
            tab.reload()
        else:
            tab.go(step)

        here, _ = tab.place_in_history()
        wanted = latest.setdefault(tab.address(), tab.round())
        expect(tab.round(), wanted)
        if step in ways and left_showing[here] != wanted:
            out_of_date += 1
            tab.click("Undo")
            tab.settle()
            expect(tab.round(), wanted)

        tab.press(*dice.choices(["r", "p", "c", "s", "ArrowLeft", "ArrowDown"], k=2))
        left_showing[here] = latest[tab.address()] = tab.round()

    assert out_of_date >= 10, "The walk met too few old copies to tell"


def another_site_in_between(tab):
    """The later work is safe whether it's on the same planet or another."""
    for number in [1, 2]:
        tab.open(1, 1)
        tab.visit(site.replace("127.0.0.1", "localhost") + "/missing")
        tab.open(number, number)
        tab.press("r")
        latest = tab.round()
        tab.go(-1, -1)
        if number == 2:
            tab.press("r")
            tab.open(2, 2)
        expect(tab.round(), latest)


def see_new_planets(tab, count):
    tab.open(2, 2)
    for _ in range(count - 1):
        tab.click("New planet")
        tab.settle()


def ten_rounds_are_remembered(tab):
    """Coming back to a round makes it the latest of the ten, as a reload does."""
    tab.open(1, 1)
    untouched = tab.round()
    tab.press("r")
    played = tab.round()
    for count, wanted in [(9, played), (9, played), (10, untouched)]:
        see_new_planets(tab, count)
        tab.go(-1)
        assert tab.is_from_cache() or not tab.keeps_pages
        expect(tab.round(), wanted)


def work_that_was_not_stored_stays(tab):
    tab.open(1, 1)
    tab.press("r")
    tab.run("Storage.prototype.setItem = () => { throw new DOMException('', 'QuotaExceededError') }")
    tab.press("p")
    latest = tab.round()
    tab.open(2, 2)
    tab.go(-1)
    expect(tab.round(), latest)


def no_question_about_an_old_copy_stays(tab):
    for label in ["Reveal", "New planet"]:
        tab.open(1, 1)
        tab.press("r")
        tab.click(label)
        tab.settle()
        expect(len(tab.texts("dialog[open]")), 1)
        tab.open(1, 1)
        tab.press("p")
        tab.go(-1)
        expect(tab.texts("dialog[open]"), [])


CHECKS = [
    any_walk_shows_the_latest, back_keeps_a_win, forward_keeps_a_move, ten_rounds_are_remembered,
    work_that_was_not_stored_stays, no_question_about_an_old_copy_stays,
]

with serve_site() as site:
    for keeps_pages, checks in [(True, CHECKS), (False, CHECKS + [another_site_in_between])]:
        for check in checks:
            with HistoryTab(keeps_pages) as tab:
                check(tab)
