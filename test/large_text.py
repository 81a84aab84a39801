#!/usr/bin/env python3
"""Checks that the page's words are whole and clear, whatever the browser's font size.

No page test can set that size, so this runs the built site in Chromium.
"""
import random

from chromium import Tab, serve_site

# This measures the lines of text themselves, since they can spill out of their element's box.
FAULTS = """(() => {
    const all = selector => [...document.querySelectorAll(selector)]
    const box = it => it.getBoundingClientRect()
    const name = it => it.id || it.ariaLabel || it.textContent
    const lines = it => {
        const range = new Range()
        range.selectNodeContents(it)
        return [...range.getClientRects()]
    }
    const overlap = (a, b) => Math.min(a.right, b.right) - Math.max(a.left, b.left) > 0.5
        && Math.min(a.bottom, b.bottom) - Math.max(a.top, b.top) > 0.5
    const within = (a, b) => a.left > b.left - 0.5 && a.right < b.right + 0.5
        && a.top > b.top - 0.5 && a.bottom < b.bottom + 0.5

    const faults = []
    const solids = all("button:not(.bar), .bars, canvas")  // The bars may scroll in their list.
    for (const [i, it] of solids.entries()) {
        if (!within(box(it), box(it.closest("section, main")))) faults.push(`${name(it)} is cut off`)
        for (const other of solids.slice(0, i))
            if (overlap(box(it), box(other))) faults.push(`${name(it)} overlaps ${name(other)}`)
    }

    for (const it of all("hgroup > *, .message > *")) {
        if (!lines(it).every(line => within(line, box(it.closest("section, main")))))
            faults.push(`${name(it)} is cut off`)
        for (const other of solids)
            if (lines(it).some(line => overlap(line, box(other))))
                faults.push(`${name(it)} overlaps ${name(other)}`)
    }

    for (const it of all("button:not(.bar)"))
        if (it.scrollWidth > it.clientWidth + 1) faults.push(`${name(it)} spills out of its button`)

    // "Warmer" or "Colder" takes the place of your planet's instruction, and of nothing else.
    for (const it of all(".trend strong")) {
        const letters = lines(it).at(-1)
        if (solids.some(other => overlap(box(it), box(other))) || !within(letters, box(it)) ||
            all("h2").some(heading => overlap(letters, lines(heading)[0])))
            faults.push(`${name(it)} is out of place`)
    }

    const [mystery, yours] = all("canvas").map(box)
    if (mystery.left != yours.left && Math.abs(mystery.top - yours.top) > 0.5)
        faults.push("The planets aren't level")

    const page = document.documentElement
    if (page.scrollWidth > page.clientWidth) faults.push("The page scrolls sideways")
    return faults
})()"""


def check(tab, width, height, font_size, is_touch):
    tab.set_screen(width, height, font_size, is_touch)
    assert tab.run("getComputedStyle(document.documentElement).fontSize") == f"{font_size}px"
    faults = tab.run(FAULTS)
    screen = "touch screen" if is_touch else "window"
    assert faults == [], f"At {font_size} pixels, in a {screen} {width} by {height}: {faults}"


def check_many_screens(tab, dice):
    """Each font size is tried at the narrowest, at an edge of each layout, and in between."""
    for font_size in range(16, 25):
        widths = [320, 741, 941, 1100, *dice.sample(range(321, 560), 3), dice.randrange(560, 1921)]
        for width in widths:
            check(tab, width, dice.choice([560, 657, 900]), font_size, dice.choice([False, True]))


def check_usual_look(tab):
    tab.set_screen(1280, 900)
    boxes = tab.run("""[...document.querySelectorAll("canvas, .readout")]
        .map(it => it.getBoundingClientRect()).map(it => [it.x, Math.round(it.y), it.width, it.height])""")
    assert boxes == [[18, 136, 612, 612], [650, 136, 612, 612], [18, 760, 1244, 116]], boxes


with serve_site() as site, Tab() as tab:
    tab.visit(f"{site}/?magnets=4&planet=77")
    for font_size in [24, 20]:
        for width, height, is_touch in [(1366, 657, False), (390, 844, True), (320, 740, True)]:
            check(tab, width, height, font_size, is_touch)

    check_usual_look(tab)

    # These have the longest heading, instruction, messages and buttons, and the most bars.
    dice = random.Random(1)
    tab.visit(f"{site}/?magnets=4&planet=8888")
    tab.run("document.querySelector('[aria-label=Compass]').click()")
    check_many_screens(tab, dice)
    tab.press(*"sppppppccccr")
    assert tab.texts(".trend strong")
    check_many_screens(tab, dice)
    tab.visit(f"{site}/?magnets=1&planet=1")
    tab.press("ArrowDown", "ArrowDown", *"rrrr")
    tab.click("Reveal")
    check_many_screens(tab, dice)
