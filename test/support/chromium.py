"""Drives the built page in Chromium, for what a page test can't do: kill the browser, force its
colors, or read a picture. `stet test --scripts` gives the site's folder in SITE."""
import contextlib
import fcntl
import functools
import http.server
import json
import os
import shutil
import signal
import tempfile
import threading
import time
import types


class QuietHandler(http.server.SimpleHTTPRequestHandler):
    def log_message(self, *_):
        pass


@contextlib.contextmanager
def open_page():
    """Serves the site, and opens it in a new profile."""
    handler = functools.partial(QuietHandler, directory=os.environ["SITE"])
    with (
        http.server.ThreadingHTTPServer(("127.0.0.1", 0), handler) as server,
        tempfile.TemporaryDirectory(ignore_cleanup_errors=True) as profile,
    ):
        threading.Thread(target=server.serve_forever, daemon=True).start()
        page = Page(f"http://127.0.0.1:{server.server_port}/", profile)
        try:
            page.start()
            yield page
        finally:
            page.kill()
            server.shutdown()


def high_pipe():
    """A pipe that's clear of descriptors 3 and 4, which Chromium takes its orders on."""
    ends = os.pipe()
    moved = [fcntl.fcntl(end, fcntl.F_DUPFD_CLOEXEC, 5) for end in ends]
    for end in ends:
        os.close(end)
    return moved


class Page:
    def __init__(self, address, profile):
        self.address, self.profile, self.pid = address, profile, None

    def start(self):
        program = os.environ.get("CHROME_PATH") or shutil.which("chromium") or "google-chrome"
        flags = ["--headless", "--remote-debugging-pipe", "--disable-background-networking"]
        if os.getuid() == 0:
            flags.append("--no-sandbox")  # Chromium has none for root.
        (their_input, orders), (replies, their_output) = high_pipe(), high_pipe()
        self.pid = os.posix_spawnp(
            program,
            [program, *flags, f"--user-data-dir={self.profile}", "about:blank"],
            os.environ | {"TMPDIR": self.profile},
            setpgroup=0,
            file_actions=[
                (os.POSIX_SPAWN_OPEN, 1, os.devnull, os.O_WRONLY, 0),
                (os.POSIX_SPAWN_DUP2, 1, 2),
                (os.POSIX_SPAWN_DUP2, their_input, 3),
                (os.POSIX_SPAWN_DUP2, their_output, 4),
            ],
        )
        os.close(their_input)
        os.close(their_output)
        self.orders, self.replies = open(orders, "wb"), open(replies, "rb")
        self.unread, self.session = b"", {}
        target = self.call("Target.createTarget", url="about:blank")
        self.session = self.call("Target.attachToTarget", flatten=True, **target)
        self.resize(1280, 800)
        self.load()

    def kill(self):
        """Kills all of the browser's processes at once."""
        if self.pid:
            os.killpg(self.pid, signal.SIGKILL)
            os.waitpid(self.pid, 0)
            self.pid = None
            self.orders.close()
            self.replies.close()

    def call(self, method, **params):
        order = {"id": 1, "method": method, "params": params} | self.session
        self.orders.write(json.dumps(order).encode() + b"\0")
        self.orders.flush()
        while True:
            while b"\0" not in self.unread:
                more = self.replies.read1(1 << 20)
                if not more:
                    raise EOFError(f"Chromium went away during {method}")
                self.unread += more
            message, self.unread = self.unread.split(b"\0", 1)
            reply = json.loads(message)
            if "id" in reply:
                assert "error" not in reply, reply
                return reply["result"]

    def run(self, code):
        reply = self.call("Runtime.evaluate", expression=code, awaitPromise=True, returnByValue=True)
        assert "exceptionDetails" not in reply, reply
        return reply["result"].get("value")

    def each(self, selector, code):
        """Evaluates `code` for each match, which it knows as `it`."""
        return self.run(f"[...document.querySelectorAll({json.dumps(selector)})].map(it => {code})")

    def wait_for(self, selector):
        assert becomes_true(lambda: self.each(selector, "true")), f"{selector} never appeared"

    def load(self):
        self.call("Page.navigate", url=self.address)
        self.wait_for(".programme")

    def resize(self, width, height):
        metrics = {"width": width, "height": height, "deviceScaleFactor": 1, "mobile": False}
        self.call("Emulation.setDeviceMetricsOverride", **metrics)

    def force_colors(self, scheme):
        features = {"forced-colors": "active", "prefers-color-scheme": scheme}
        listed = [{"name": name, "value": value} for name, value in features.items()]
        self.call("Emulation.setEmulatedMedia", features=listed)

    def drag(self, start, end):
        for kind, (x, y) in [("mousePressed", start), ("mouseMoved", end), ("mouseReleased", end)]:
            self.call("Input.dispatchMouseEvent", type=kind, x=x, y=y, button="left", clickCount=1)

    def click(self, label):
        is_named = f"(it.ariaLabel ?? it.textContent) == {json.dumps(label)}"
        assert any(self.each("button", f"{is_named} && !it.click()")), f"no button is {label}"

    def texts(self, selector):
        return self.each(selector, "it.innerText")

    def boxes(self, selector):
        found = self.each(selector, "it.getBoundingClientRect().toJSON()")
        return [types.SimpleNamespace(**box) for box in found]

    def settle(self):
        """Waits until nothing in the chart is sliding or fading."""
        is_moving = "it.getAnimations({ subtree: true }).length > 0"
        assert becomes_true(lambda: not any(self.each(".board", is_moving))), "it never settled"

    def colors_at(self, points):
        """Takes a picture of the window, and reads the red, green and blue at each point."""
        picture = self.call("Page.captureScreenshot")["data"]
        return self.run(f"""(async () => {{
            const bytes = Uint8Array.from(atob("{picture}"), letter => letter.charCodeAt(0))
            const picture = await createImageBitmap(new Blob([bytes]))
            const canvas = new OffscreenCanvas(picture.width, picture.height).getContext("2d")
            canvas.drawImage(picture, 0, 0)
            return {json.dumps(points)}
                .map(([x, y]) => [...canvas.getImageData(x, y, 1, 1).data.slice(0, 3)])
        }})()""")


def becomes_true(condition, seconds=20):
    deadline = time.monotonic() + seconds
    while not condition():
        if time.monotonic() > deadline:
            return False
        time.sleep(0.02)
    return True
