#!/usr/bin/env python3
"""The second half of a slow double click works none of the finale's buttons.

Stet drops most second clicks by itself, and a page test can't make one that gets past it.
So this drives the built site in Chromium, by its DevTools protocol.
"""
import contextlib
import functools
import http.server
import json
import os
import shutil
import subprocess
import tempfile
import threading
import time

FINALE_BUTTONS = "[aria-label=Finished] button"
ANSWER = dict(A1=(3, 4), A2=(2, 1), B2=(3, 3), B3=(2, 4), C1=(1, 1), C2=(2, 2), C3=(3, 4))


class Tab:
    def __init__(self, chromium, address):
        self.chromium, self.address, self.session, self.sent = chromium, address, {}, 0
        target = self.call("Target.createTarget", url="about:blank")
        self.session = self.call("Target.attachToTarget", flatten=True, **target)

    def call(self, method, **params):
        self.sent += 1
        message = {"id": self.sent, "method": method, "params": params, **self.session}
        self.chromium.stdin.write(json.dumps(message).encode() + b"\0")
        self.chromium.stdin.flush()
        while True:
            text = bytearray()
            while (byte := self.chromium.stdout.read(1)) != b"\0":
                assert byte, "Chromium has gone"
                text += byte
            reply = json.loads(text)
            if reply.get("id") == self.sent:
                assert "error" not in reply, reply
                return reply["result"]

    def evaluate(self, code):
        reply = self.call("Runtime.evaluate", expression=code, returnByValue=True)
        return reply["result"].get("value")

    def wait_for(self, code):
        deadline = time.monotonic() + 30
        while not (value := self.evaluate(code)):
            assert time.monotonic() < deadline, f"this never came true: {code}"
            time.sleep(0.05)
        return value

    def click(self, selector, index=0, count=1):
        box = self.wait_for(f"{element(selector, index)}?.getBoundingClientRect().toJSON()")
        x, y = box["x"] + box["width"] / 2, box["y"] + box["height"] / 2
        for kind in ["mousePressed", "mouseReleased"]:
            press = dict(type=kind, x=x, y=y, button="left", clickCount=count)
            self.call("Input.dispatchMouseEvent", **press)


def element(selector, index=0):
    return f"document.querySelectorAll({json.dumps(selector)})[{index}]"


class QuietHandler(http.server.SimpleHTTPRequestHandler):
    def log_message(self, *_):
        pass


@contextlib.contextmanager
def open_tab():
    handler = functools.partial(QuietHandler, directory=os.environ["SITE"])
    server = http.server.ThreadingHTTPServer(("127.0.0.1", 0), handler)
    threading.Thread(target=server.serve_forever, daemon=True).start()
    names = [os.environ.get(name, "") for name in ["CHROME", "CHROME_PATH"]]
    names += ["chromium", "chromium-browser", "google-chrome"]
    program = next(filter(None, map(shutil.which, names)))
    with tempfile.TemporaryDirectory(ignore_cleanup_errors=True) as profile:
        flags = ["--headless", "--remote-debugging-pipe", f"--user-data-dir={profile}"]
        flags += ["--window-size=1280,900", "--force-prefers-reduced-motion"]
        if os.geteuid() == 0:
            flags.append("--no-sandbox")  # Chromium won't start as root without this.

        # Chromium takes its orders on descriptor 3, and answers on 4.
        command = ["sh", "-c", 'exec "$@" 3<&0 4>&1 >/dev/null 2>&1', "sh", program, *flags]
        with subprocess.Popen(command, stdin=subprocess.PIPE, stdout=subprocess.PIPE) as chromium:
            try:
                yield Tab(chromium, f"http://127.0.0.1:{server.server_port}")
            finally:
                chromium.terminate()


def finish_first_survey(tab):
    tab.call("Page.navigate", url="about:blank")
    tab.call("Storage.clearDataForOrigin", origin=tab.address, storageTypes="all")
    tab.call("Page.navigate", url=tab.address)
    for name, (depth, speed) in ANSWER.items():
        tab.click(f"#cell-{name}")
        tab.click(f"[aria-label^='Depth {depth} × speed {speed} ']:enabled")
    tab.wait_for(f"!!{element(FINALE_BUTTONS)}")


def main():
    # Each button, and what a single click on it brings up.
    outcomes = {
        "On to Alder Beck": "Alder Beck, no. 1",
        "Another survey here": "The Spring, no. 2",
        "Watch the crossing": "Row A: 12 + 2 + 3 = 17",
    }
    with open_tab() as tab:
        for index, (label, outcome) in enumerate(outcomes.items()):
            finish_first_survey(tab)
            buttons = f"[...document.querySelectorAll('{FINALE_BUTTONS}')]"
            assert tab.evaluate(f"{buttons}.map(it => it.innerText.trim())") == list(outcomes)
            time.sleep(0.6)
            finale = tab.evaluate("document.body.innerText")
            assert "The Spring, no. 1" in finale and outcome not in finale

            tab.click(FINALE_BUTTONS, index, count=2)
            time.sleep(0.6)
            assert tab.evaluate("document.body.innerText") == finale, f"{label} ran"

            # After a key Stet lets such a click through, so only the page's own guard is left.
            for kind in ["keyDown", "keyUp"]:
                tab.call("Input.dispatchKeyEvent", type=kind, key="Shift")
            tab.evaluate(f"{element(FINALE_BUTTONS, index)}.onclick = it => self.heard = it.detail")
            tab.click(FINALE_BUTTONS, index, count=2)
            time.sleep(0.6)
            assert tab.evaluate("document.body.innerText") == finale, f"{label} ran, after a key"
            assert tab.evaluate("self.heard") == 2, "the click never reached the button"

            tab.click(FINALE_BUTTONS, index)
            tab.wait_for(f"document.body.innerText.includes({json.dumps(outcome)})")


if __name__ == "__main__":
    main()
