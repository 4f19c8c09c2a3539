"""Drives the built site in Chromium, by its DevTools protocol. The scripts share this."""
import contextlib
import functools
import http.server
import itertools
import json
import os
import shutil
import signal
import subprocess
import tempfile
import threading
import time

MESSAGE_NUMBERS = itertools.count(1)


class Tab:
    def __init__(self, browser):
        self.browser, self.chromium, self.session = browser, browser.process, {}
        target = self.call("Target.createTarget", url="about:blank")
        self.session = self.call("Target.attachToTarget", flatten=True, **target)

    def send(self, method, **params):
        """Doesn't wait for the page, as a person wouldn't."""
        number = next(MESSAGE_NUMBERS)
        message = {"id": number, "method": method, "params": params, **self.session}
        self.chromium.stdin.write(json.dumps(message).encode() + b"\0")
        self.chromium.stdin.flush()
        return number

    def call(self, method, **params):
        number = self.send(method, **params)
        while True:
            text = bytearray()
            while (byte := self.chromium.stdout.read(1)) != b"\0":
                assert byte, "Chromium has gone"
                text += byte
            reply = json.loads(text)
            if reply.get("id") == number:
                # Code that was sent just as the page was being left has no answer.
                if method == "Runtime.evaluate" and "navigated" in str(reply.get("error")):
                    return {"result": {}}
                assert "error" not in reply, reply
                return reply["result"]

    def evaluate(self, code):
        reply = self.call("Runtime.evaluate", expression=code, returnByValue=True, awaitPromise=True)
        return reply["result"].get("value")

    def wait_for(self, code):
        deadline = time.monotonic() + 30
        while not (value := self.evaluate(code)):
            assert time.monotonic() < deadline, f"this never came true: {code}"
            time.sleep(0.01)
        return value

    def box(self, selector, index=0):
        return self.wait_for(f"{element(selector, index)}?.getBoundingClientRect().toJSON()")

    def middle(self, selector, index=0):
        box = self.box(selector, index)
        return box["x"] + box["width"] / 2, box["y"] + box["height"] / 2

    def click(self, selector, index=0, count=1):
        self.click_at(*self.middle(selector, index), count=count)

    def click_at(self, x, y, count=1, button="left"):
        press = dict(x=x, y=y, button=button, clickCount=count)
        self.send("Input.dispatchMouseEvent", type="mousePressed", **press)
        self.call("Input.dispatchMouseEvent", type="mouseReleased", **press)

    def tap_at(self, *points):
        """Taps each point, 0.25 s apart by the events' own times, however busy the machine is."""
        start = time.time()
        for index, (x, y) in enumerate(points):
            for delay, kind, touches in [(0, "touchStart", [dict(x=x, y=y)]), (0.05, "touchEnd", [])]:
                moment = start + 0.25 * index + delay
                time.sleep(max(moment - time.time(), 0))
                self.send("Input.dispatchTouchEvent", type=kind, touchPoints=touches, timestamp=moment)

    def press(self, key):
        self.send("Input.dispatchKeyEvent", type="keyDown", key=key)
        self.call("Input.dispatchKeyEvent", type="keyUp", key=key)

    def resize(self, width, height, mobile=False):
        screen = dict(width=width, height=height, deviceScaleFactor=1, mobile=mobile)
        self.call("Emulation.setDeviceMetricsOverride", **screen)

    def be_phone(self, width, height):
        self.resize(width, height, mobile=True)
        self.call("Emulation.setTouchEmulationEnabled", enabled=True)

    def slow_down(self, times):
        self.call("Emulation.setCPUThrottlingRate", rate=times)


def elements(selector):
    return f"Array.from(document.querySelectorAll({json.dumps(selector)}))"


def element(selector, index=0):
    return f"{elements(selector)}[{index}]"


class QuietHandler(http.server.SimpleHTTPRequestHandler):
    def log_message(self, *_):
        pass


class Browser:
    """Chromium, which keeps what it has saved from one start to the next."""

    def __init__(self, profile, address, more_flags):
        self.profile, self.address, self.more_flags = profile, address, more_flags
        self.start()

    def start(self):
        names = [os.environ.get(name, "") for name in ["CHROME", "CHROME_PATH"]]
        names += ["chromium", "chromium-browser", "google-chrome"]
        program = next(filter(None, map(shutil.which, names)))
        flags = ["--headless", "--remote-debugging-pipe", f"--user-data-dir={self.profile}"]
        flags += ["--window-size=1280,900", "--force-prefers-reduced-motion", *self.more_flags]
        if os.geteuid() == 0:
            flags.append("--no-sandbox")  # Chromium won't start as root without this.

        # Chromium takes its orders on descriptor 3, and answers on 4.
        command = ["sh", "-c", 'exec "$@" 3<&0 4>&1 >/dev/null 2>&1', "sh", program, *flags]
        pipes = dict(stdin=subprocess.PIPE, stdout=subprocess.PIPE)
        self.process = subprocess.Popen(command, start_new_session=True, **pipes)

    def close(self):
        with self.process:
            self.process.terminate()

    def crash_and_restart(self):
        os.killpg(self.process.pid, signal.SIGKILL)
        self.close()
        self.start()


@contextlib.contextmanager
def serve_site():
    handler = functools.partial(QuietHandler, directory=os.environ["SITE"])
    with http.server.ThreadingHTTPServer(("127.0.0.1", 0), handler) as server:
        threading.Thread(target=server.serve_forever, args=[0.05], daemon=True).start()
        try:
            yield f"http://127.0.0.1:{server.server_port}"
        finally:
            server.shutdown()


def run_checks(*checks, flags=()):
    """Hands each a blank tab in a new browser, since IndexedDB may hang in one that's been wiped."""
    with serve_site() as address:
        for check in checks:
            with tempfile.TemporaryDirectory(ignore_cleanup_errors=True) as profile:
                with contextlib.closing(Browser(profile, address, flags)) as browser:
                    check(Tab(browser))
