#!/usr/bin/env python3
"""Checks that the page's words are whole and clear, whatever the browser's font size.

No page test can set that size, so this runs the built site in Chromium.
"""
from chromium import Tab, serve_site

# This measures the lines of text themselves, since they can spill out of their element's box.
FAULTS = """(() => {
    const all = selector => [...document.querySelectorAll(selector)]
    const box = it => it.getBoundingClientRect()
    const name = it => it.id || it.ariaLabel || it.textContent
    const lines = it => {
        const range = new Range()
        range.selectNodeContents(it)
        return [...range.getClientRects()]
    }
    const overlap = (a, b) => Math.min(a.right, b.right) - Math.max(a.left, b.left) > 0.5
        && Math.min(a.bottom, b.bottom) - Math.max(a.top, b.top) > 0.5
    const within = (a, b) => a.left > b.left - 0.5 && a.right < b.right + 0.5
        && a.top > b.top - 0.5 && a.bottom < b.bottom + 0.5

    const faults = []
    const solids = all("button, canvas")
    for (const [i, it] of solids.entries()) {
        if (!within(box(it), box(it.closest("section, main")))) faults.push(`${name(it)} is cut off`)
        for (const other of solids.slice(0, i))
            if (overlap(box(it), box(other))) faults.push(`${name(it)} overlaps ${name(other)}`)
    }

    for (const it of all("hgroup > *")) {
        if (!lines(it).every(line => within(line, box(it.closest("section, main")))))
            faults.push(`${name(it)} is cut off`)
        for (const other of solids)
            if (lines(it).some(line => overlap(line, box(other))))
                faults.push(`${name(it)} overlaps ${name(other)}`)
    }

    const page = document.documentElement
    if (page.scrollWidth > page.clientWidth) faults.push("The page scrolls sideways")
    return faults
})()"""


def check(tab, width, height, font_size, is_touch):
    tab.set_screen(width, height, font_size, is_touch)
    assert tab.run("getComputedStyle(document.documentElement).fontSize") == f"{font_size}px"
    faults = tab.run(FAULTS)
    screen = "touch screen" if is_touch else "window"
    assert faults == [], f"At {font_size} pixels, in a {screen} {width} by {height}: {faults}"


with serve_site() as site, Tab() as tab:
    tab.visit(f"{site}/?magnets=4&planet=77")
    for font_size in [24, 20]:
        for width, height, is_touch in [(1366, 657, False), (390, 844, True), (320, 740, True)]:
            check(tab, width, height, font_size, is_touch)
