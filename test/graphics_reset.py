#!/usr/bin/env python3
"""Checks that the planets are drawn again after the browser's graphics are reset.

A browser wipes every canvas when its graphics driver restarts. No page test can make that happen,
so this runs the built site in Chromium, and kills its GPU process.
"""
from chromium import Tab, serve_site, wait_until

# Canvases go on a GPU that's drawn in software.
FLAGS = [
    "--window-size=1000,800", "--enable-gpu", "--use-gl=angle", "--use-angle=swiftshader",
    "--enable-unsafe-swiftshader", "--ignore-gpu-blocklist", "--enable-gpu-rasterization",
]


class GraphicsTab(Tab):
    def pictures(self):
        """Both canvases, a few frames from now."""
        return self.run("""(async () => {
            for (let i = 0; i < 3; i++) await new Promise(requestAnimationFrame)
            return [...document.querySelectorAll("canvas")].map(canvas => canvas.toDataURL())
        })()""")

    def reset_graphics(self):
        self.run("""window.restored = 0
            for (const canvas of document.querySelectorAll("canvas"))
                canvas.oncontextrestored = () => restored++""")
        self.call("Browser.crashGpuProcess")
        wait_until("Chromium didn't reset the canvases", lambda: self.run("restored") == 2)


# Each stage of a round draws different things, and is reached by pressing these buttons.
STAGES = {
    "at the start": [],
    "after a hint": ["Hint"],
    "after the reveal": ["Reveal", "Reveal them"],
    "on the next planet": ["Reveal", "Reveal them", "Try another"],
}


def check(site, stage, buttons):
    """Whatever is on show, a reset changes no pixel of it."""
    with GraphicsTab(f"{site}/?magnets=2&planet=1", FLAGS) as tab:
        wait_until("The page didn't open", lambda: tab.pictures())
        for label in buttons:
            tab.click(label)
            tab.pictures()

        before = tab.pictures()
        tab.reset_graphics()
        wait_until(f"The planets weren't drawn again {stage}", lambda: tab.pictures() == before)


with serve_site() as site:
    for stage, buttons in STAGES.items():
        check(site, stage, buttons)
