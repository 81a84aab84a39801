#!/usr/bin/env python3
"""Checks that the planets are drawn again after the browser's graphics are reset.

A browser wipes every canvas when its graphics driver restarts. No page test can make that happen,
so this runs the built site in Chromium, and kills its GPU process.
"""
import fcntl, functools, http.server, json, os, shutil, subprocess, sys, tempfile, threading, time

CHROMIUM = os.environ.get("CHROME_PATH") or shutil.which("chromium")

# Canvases go on a GPU that's drawn in software, and with reduced motion every frame is the same.
FLAGS = [
    "--headless", "--remote-debugging-pipe", "--window-size=1000,800", "--enable-gpu",
    "--use-gl=angle", "--use-angle=swiftshader", "--enable-unsafe-swiftshader",
    "--ignore-gpu-blocklist", "--enable-gpu-rasterization", "--force-prefers-reduced-motion",
] + (["--no-sandbox"] if os.geteuid() == 0 else [])


class Files(http.server.SimpleHTTPRequestHandler):
    def log_message(self, *_):
        pass


class Tab:
    """A page in a Chromium of its own, driven by the DevTools protocol."""

    def __init__(self, address):
        self.profile = tempfile.mkdtemp()
        (commands, self.commands), (self.replies, replies) = os.pipe(), os.pipe()
        ends = [fcntl.fcntl(end, fcntl.F_DUPFD, 10) for end in (commands, replies)]
        self.process = subprocess.Popen(
            [CHROMIUM, *FLAGS, f"--user-data-dir={self.profile}"],
            preexec_fn=lambda: (os.dup2(ends[0], 3), os.dup2(ends[1], 4)),
            close_fds=False,
            stderr=subprocess.DEVNULL,
        )
        for end in [commands, replies, *ends]:
            os.close(end)

        self.unread, self.session = b"", {}
        target = self.call("Target.createTarget", url=address)["targetId"]
        self.session = self.call("Target.attachToTarget", targetId=target, flatten=True)

    def __enter__(self):
        return self

    def __exit__(self, *_):
        self.process.terminate()
        self.process.wait()
        shutil.rmtree(self.profile, ignore_errors=True)

    def call(self, method, **params):
        session = {} if method.startswith("Browser.") else self.session
        command = {"id": 1, "method": method, "params": params, **session}
        os.write(self.commands, json.dumps(command).encode() + b"\0")
        while True:
            while b"\0" not in self.unread:
                self.unread += os.read(self.replies, 1 << 20) or sys.exit("Chromium has gone.")
            message, self.unread = self.unread.split(b"\0", 1)
            if "id" in (reply := json.loads(message)):
                return reply.get("result", {})

    def run(self, code):
        reply = self.call("Runtime.evaluate", expression=code, returnByValue=True, awaitPromise=True)
        return reply.get("result", {}).get("value")

    def click(self, label):
        button = f"[...document.querySelectorAll('button')].find(it => it.innerText.trim() == '{label}')"
        wait_until(f"There's no {label} button", lambda: self.run(f"!!{button}"))
        self.run(f"{button}.click()")

    def pictures(self):
        """Both canvases, a few frames from now."""
        return self.run("""(async () => {
            for (let i = 0; i < 3; i++) await new Promise(requestAnimationFrame)
            return [...document.querySelectorAll("canvas")].map(canvas => canvas.toDataURL())
        })()""")

    def reset_graphics(self):
        self.run("""window.restored = 0
            for (const canvas of document.querySelectorAll("canvas"))
                canvas.oncontextrestored = () => restored++""")
        self.call("Browser.crashGpuProcess")
        wait_until("Chromium didn't reset the canvases", lambda: self.run("restored") == 2)


def wait_until(complaint, condition):
    deadline = time.monotonic() + 30
    while not condition():
        if time.monotonic() > deadline:
            sys.exit(f"{complaint}.")
        time.sleep(0.2)


# Each stage of a round draws different things, and is reached by pressing these buttons.
STAGES = {
    "at the start": [],
    "after a hint": ["Hint"],
    "after the reveal": ["Reveal", "Reveal them"],
    "on the next planet": ["Reveal", "Reveal them", "Try another"],
}


def check(site, stage, buttons):
    """Whatever is on show, a reset changes no pixel of it."""
    with Tab(f"{site}/?magnets=2&planet=1") as tab:
        wait_until("The page didn't open", lambda: tab.pictures())
        for label in buttons:
            tab.click(label)
            tab.pictures()

        before = tab.pictures()
        tab.reset_graphics()
        wait_until(f"The planets weren't drawn again {stage}", lambda: tab.pictures() == before)


files = functools.partial(Files, directory=os.environ["SITE"])
with http.server.ThreadingHTTPServer(("127.0.0.1", 0), files) as server:
    threading.Thread(target=server.serve_forever, daemon=True).start()
    for stage, buttons in STAGES.items():
        check(f"http://127.0.0.1:{server.server_port}", stage, buttons)
