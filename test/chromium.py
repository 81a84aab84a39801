"""Drives the built site in Chromium, for the scripts that need what a page test can't give them."""
import contextlib, fcntl, functools, http.server, json, os, shutil, subprocess, sys, tempfile
import threading, time

CHROMIUM = os.environ.get("CHROME_PATH") or shutil.which("chromium")

# With reduced motion, every frame is the same.
FLAGS = ["--headless", "--remote-debugging-pipe", "--force-prefers-reduced-motion"] + (
    ["--no-sandbox"] if os.geteuid() == 0 else []
)


class Files(http.server.SimpleHTTPRequestHandler):
    def log_message(self, *_):
        pass


@contextlib.contextmanager
def serve_site():
    """Gives the address of the built site."""
    files = functools.partial(Files, directory=os.environ["SITE"])
    with http.server.ThreadingHTTPServer(("127.0.0.1", 0), files) as server:
        threading.Thread(target=server.serve_forever, daemon=True).start()
        yield f"http://127.0.0.1:{server.server_port}"


def wait_until(complaint, condition):
    deadline = time.monotonic() + 30
    while not condition():
        if time.monotonic() > deadline:
            sys.exit(f"{complaint}.")
        time.sleep(0.02)


class Tab:
    """A page in a Chromium of its own, driven by the DevTools protocol."""

    def __init__(self, address="about:blank", flags=()):
        self.profile = tempfile.mkdtemp()
        (commands, self.commands), (self.replies, replies) = os.pipe(), os.pipe()
        ends = [fcntl.fcntl(end, fcntl.F_DUPFD, 10) for end in (commands, replies)]
        self.process = subprocess.Popen(
            [CHROMIUM, *FLAGS, *flags, f"--user-data-dir={self.profile}"],
            preexec_fn=lambda: (os.dup2(ends[0], 3), os.dup2(ends[1], 4)),
            close_fds=False,
            stderr=subprocess.DEVNULL,
        )
        for end in [commands, replies, *ends]:
            os.close(end)

        self.unread, self.session = b"", {}
        target = self.call("Target.createTarget", url=address)["targetId"]
        self.session = self.call("Target.attachToTarget", targetId=target, flatten=True)

    def __enter__(self):
        return self

    def __exit__(self, *_):
        self.process.terminate()
        self.process.wait()
        shutil.rmtree(self.profile, ignore_errors=True)

    def call(self, method, **params):
        session = {} if method.startswith("Browser.") else self.session
        command = {"id": 1, "method": method, "params": params, **session}
        os.write(self.commands, json.dumps(command).encode() + b"\0")
        while True:
            while b"\0" not in self.unread:
                self.unread += os.read(self.replies, 1 << 20) or sys.exit("Chromium has gone.")
            message, self.unread = self.unread.split(b"\0", 1)
            if "id" in (reply := json.loads(message)):
                return reply.get("result", {})

    def run(self, code):
        reply = self.call("Runtime.evaluate", expression=code, returnByValue=True, awaitPromise=True)
        return reply.get("result", {}).get("value")

    def click(self, label):
        button = f"[...document.querySelectorAll('button')].find(it => it.innerText.trim() == '{label}')"
        wait_until(f"There's no {label} button", lambda: self.run(f"!!{button}"))
        self.run(f"{button}.click()")

    def settle(self):
        """Waits until the page has been drawn a couple of times."""
        self.run("(async () => { for (const _ of [1, 2]) await new Promise(requestAnimationFrame) })()")

    def navigate(self, method, **params):
        """Goes to another page, and waits for it, whether it's loaded or comes from the cache."""
        self.run("window.isLeft = true; onpageshow = event => isLeft = !event.persisted")
        self.call(method, **params)
        wait_until("The page didn't open", lambda: self.run(
            "!window.isLeft && document.readyState == 'complete'"
            " && (!location.search || !!document.querySelector('canvas'))"
        ))
        self.settle()

    def visit(self, address):
        self.navigate("Page.navigate", url=address)

    def press(self, *keys):
        for key in keys:
            for kind in ["keyDown", "keyUp"]:
                self.call("Input.dispatchKeyEvent", type=kind, key=key)
        self.settle()

    def texts(self, selector):
        return self.run(f"[...document.querySelectorAll('{selector}')].map(it => it.innerText)")

    def guess(self):
        """What a screen reader hears of the first magnet in your planet."""
        return self.run("document.querySelector('#sky-yours').ariaLabel").split(". ")[1]

    def set_screen(self, width, height, font_size=16, is_touch=False):
        """The font size is the browser's own setting."""
        self.call("Page.enable")
        self.call("Page.setFontSizes", fontSizes={"standard": font_size})
        self.call("Emulation.setTouchEmulationEnabled", enabled=is_touch)
        self.call(
            "Emulation.setDeviceMetricsOverride",
            width=width, height=height, deviceScaleFactor=1, mobile=is_touch,
        )
        self.settle()
