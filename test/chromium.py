"""Drives the built site in Chromium, by its DevTools protocol. The scripts share this."""
import contextlib
import functools
import http.server
import json
import os
import shutil
import subprocess
import tempfile
import threading
import time


class Tab:
    def __init__(self, chromium, address):
        self.chromium, self.address, self.session, self.sent = chromium, address, {}, 0
        target = self.call("Target.createTarget", url="about:blank")
        self.session = self.call("Target.attachToTarget", flatten=True, **target)

    def call(self, method, **params):
        self.sent += 1
        message = {"id": self.sent, "method": method, "params": params, **self.session}
        self.chromium.stdin.write(json.dumps(message).encode() + b"\0")
        self.chromium.stdin.flush()
        while True:
            text = bytearray()
            while (byte := self.chromium.stdout.read(1)) != b"\0":
                assert byte, "Chromium has gone"
                text += byte
            reply = json.loads(text)
            if reply.get("id") == self.sent:
                # Code that was sent just as the page was being left has no answer.
                if method == "Runtime.evaluate" and "navigated" in str(reply.get("error")):
                    return {"result": {}}
                assert "error" not in reply, reply
                return reply["result"]

    def evaluate(self, code):
        reply = self.call("Runtime.evaluate", expression=code, returnByValue=True)
        return reply["result"].get("value")

    def wait_for(self, code):
        deadline = time.monotonic() + 30
        while not (value := self.evaluate(code)):
            assert time.monotonic() < deadline, f"this never came true: {code}"
            time.sleep(0.05)
        return value

    def click(self, selector, index=0, count=1):
        box = self.wait_for(f"{element(selector, index)}?.getBoundingClientRect().toJSON()")
        x, y = box["x"] + box["width"] / 2, box["y"] + box["height"] / 2
        for kind in ["mousePressed", "mouseReleased"]:
            press = dict(type=kind, x=x, y=y, button="left", clickCount=count)
            self.call("Input.dispatchMouseEvent", **press)


def element(selector, index=0):
    return f"document.querySelectorAll({json.dumps(selector)})[{index}]"


class QuietHandler(http.server.SimpleHTTPRequestHandler):
    def log_message(self, *_):
        pass


@contextlib.contextmanager
def open_tab():
    handler = functools.partial(QuietHandler, directory=os.environ["SITE"])
    server = http.server.ThreadingHTTPServer(("127.0.0.1", 0), handler)
    threading.Thread(target=server.serve_forever, daemon=True).start()
    names = [os.environ.get(name, "") for name in ["CHROME", "CHROME_PATH"]]
    names += ["chromium", "chromium-browser", "google-chrome"]
    program = next(filter(None, map(shutil.which, names)))
    with tempfile.TemporaryDirectory(ignore_cleanup_errors=True) as profile:
        flags = ["--headless", "--remote-debugging-pipe", f"--user-data-dir={profile}"]
        flags += ["--window-size=1280,900", "--force-prefers-reduced-motion"]
        if os.geteuid() == 0:
            flags.append("--no-sandbox")  # Chromium won't start as root without this.

        # Chromium takes its orders on descriptor 3, and answers on 4.
        command = ["sh", "-c", 'exec "$@" 3<&0 4>&1 >/dev/null 2>&1', "sh", program, *flags]
        with subprocess.Popen(command, stdin=subprocess.PIPE, stdout=subprocess.PIPE) as chromium:
            try:
                yield Tab(chromium, f"http://127.0.0.1:{server.server_port}")
            finally:
                chromium.terminate()
