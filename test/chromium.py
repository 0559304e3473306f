"""Drives the built site in a real Chromium, for what a page test's browser can't show."""
import base64
import contextlib
import functools
import http.server
import json
import os
import shutil
import subprocess
import sys
import tempfile
import threading
import time
import zlib

PATIENCE_SECONDS = 60
LABEL_OF = "it => it.ariaLabel ?? it.textContent.trim()"


class QuietHandler(http.server.SimpleHTTPRequestHandler):
    def log_message(self, *_):
        pass


def find_chromium():
    names = [os.environ.get("CHROME"), os.environ.get("CHROME_PATH"), "chromium", "google-chrome"]
    for name in filter(None, names):
        if path := shutil.which(name):
            return path
    sys.exit("This script needs Chromium, on PATH or in CHROME_PATH.")


@contextlib.contextmanager
def new_browser(*flags):
    """Serves the site, and gives a browser that has never seen it."""
    handler = functools.partial(QuietHandler, directory=os.environ["SITE"])
    server = http.server.ThreadingHTTPServer(("127.0.0.1", 0), handler)
    threading.Thread(target=server.serve_forever, daemon=True).start()
    with server, tempfile.TemporaryDirectory(ignore_cleanup_errors=True) as profile:
        address = f"http://127.0.0.1:{server.server_port}/"
        browser = Browser(address, [f"--user-data-dir={profile}", *flags])
        try:
            yield browser
        finally:
            browser.quit()
            server.shutdown()


def wait_until(what, condition):
    deadline = time.monotonic() + PATIENCE_SECONDS
    while not (answer := condition()):
        assert time.monotonic() < deadline, f"gave up waiting for {what}"
        time.sleep(0.05)
    return answer


class Browser:
    def __init__(self, address, flags):
        self.address, self.flags = address, flags
        self.start()

    def start(self):
        # Chromium takes its commands on descriptor 3, and answers on 4.
        command = ["sh", "-c", 'exec "$@" 3<&0 4>&1 </dev/null >/dev/null 2>&1', "sh"]
        command += [find_chromium(), "--headless", "--no-sandbox", "--remote-debugging-pipe"]
        self.process = subprocess.Popen(
            [*command, *self.flags, "about:blank"],
            stdin=subprocess.PIPE, stdout=subprocess.PIPE, bufsize=0,
        )
        self.calls, self.unread = 0, b""

    def quit(self):
        """A signal would end it before it had written its storage."""
        try:
            self.call("Browser.close")
            self.process.wait(PATIENCE_SECONDS)
        finally:
            self.process.kill()

    def call(self, method, session=None, **params):
        """Gives {} if the call fails, as it may while a page is loading."""
        self.calls += 1
        message = {"id": self.calls, "method": method, "params": params}
        if session:
            message["sessionId"] = session
        self.process.stdin.write(json.dumps(message).encode() + b"\0")
        while True:
            while b"\0" not in self.unread:
                chunk = self.process.stdout.read(1 << 16)
                assert chunk, "Chromium has gone"
                self.unread += chunk
            text, self.unread = self.unread.split(b"\0", 1)
            if (reply := json.loads(text)).get("id") == self.calls:
                return reply.get("result", {})

    def targets(self):
        infos = self.call("Target.getTargets")["targetInfos"]
        return {info["targetId"] for info in infos if info["type"] == "page"}

    def open_tab(self):
        tab = Tab(self, self.call("Target.createTarget", url=self.address)["targetId"])
        tab.wait_for_the_game()
        return tab


class Tab:
    def __init__(self, browser, target):
        self.browser, self.target = browser, target
        session = browser.call("Target.attachToTarget", targetId=target, flatten=True)["sessionId"]
        self.call = functools.partial(browser.call, session=session)

    def run(self, script):
        reply = self.call("Runtime.evaluate", expression=script, returnByValue=True,
                          awaitPromise=True, userGesture=True)
        return reply.get("result", {}).get("value")

    def wait_for_the_game(self):
        # The game writes to session storage as it starts.
        is_running = "document.readyState == 'complete' && sessionStorage.length > 0"
        wait_until("the game", lambda: self.run(is_running) and self.texts("time"))
        self.settle()

    def settle(self):
        self.call("Page.bringToFront")
        self.run("new Promise(done => requestAnimationFrame(() => requestAnimationFrame(done)))")
        time.sleep(0.1)

    def texts(self, selector):
        found = f"[...document.querySelectorAll({json.dumps(selector)})]"
        return self.run(f"{found}.map(it => it.textContent.trim())")

    def labels(self, selector):
        return self.run(f"[...document.querySelectorAll({json.dumps(selector)})].map({LABEL_OF})")

    def click(self, label):
        self.call("Page.bringToFront")
        script = f"""(label => {{
            const button = [...document.querySelectorAll("button")]
                .findLast(it => ({LABEL_OF})(it) == label)
            button?.click()
            return button != undefined
        }})({json.dumps(label)})"""
        wait_until(label, lambda: self.run(script))
        self.settle()

    def navigate(self, method, **params):
        self.run("window.isOld = true; addEventListener('pageshow', () => window.isOld = false)")
        self.call(method, **params)
        wait_until("the next page", lambda: self.run("!window.isOld && document.readyState == 'complete'"))
        if self.is_at_the_game():
            self.wait_for_the_game()

    def is_at_the_game(self):
        return self.run("location.href") == self.browser.address

    def resize(self, width, height):
        self.call("Emulation.setDeviceMetricsOverride",
                  width=width, height=height, deviceScaleFactor=1, mobile=False)
        self.settle()

    def color_at(self, x, y):
        """The red, green and blue of a pixel, counted from the top left of the page."""
        clip = {"x": x, "y": y, "width": 1, "height": 1, "scale": 1}
        png = base64.b64decode(self.call("Page.captureScreenshot", clip=clip)["data"])
        packed, at = b"", 8
        while at < len(png):
            size = int.from_bytes(png[at:at + 4], "big")
            if png[at + 4:at + 8] == b"IDAT":
                packed += png[at + 8:at + 8 + size]
            at += size + 12
        return tuple(zlib.decompress(packed)[1:4])

    def hurry(self):
        """Makes this page's clocks run 20 times as fast."""
        self.run("""if (!window.isHurried) {
            window.isHurried = true
            const [wait, now, start] = [setTimeout, performance.now.bind(performance), performance.now()]
            window.setTimeout = (then, delay) => wait(then, delay / 20)
            performance.now = () => start + (now() - start) * 20
        }""")

    def reload(self):
        self.navigate("Page.reload")

    def crash_and_reload(self):
        self.call("Page.navigate", url="chrome://crash")
        time.sleep(1)
        self.call("Page.reload")
        self.wait_for_the_game()

    def go_elsewhere(self, is_same_site=False):
        address = self.browser.address + "icon.svg" if is_same_site else "data:text/html,Elsewhere"
        self.navigate("Page.navigate", url=address)

    def go_to_the_game(self):
        self.navigate("Page.navigate", url=self.browser.address)

    def go(self, steps):
        """Presses Back, if `steps` is negative, or Forward."""
        for _ in range(abs(steps)):
            self.jump(1 if steps > 0 else -1)

    def jump(self, steps):
        history = self.call("Page.getNavigationHistory")
        entry = history["entries"][history["currentIndex"] + steps]
        self.navigate("Page.navigateToHistoryEntry", entryId=entry["id"])

    def duplicate(self):
        """The new tab begins with a copy of this one's session storage."""
        before = self.browser.targets()
        self.run("void window.open(location.href)")
        (target,) = wait_until("the new tab", lambda: self.browser.targets() - before)
        tab = Tab(self.browser, target)
        tab.wait_for_the_game()
        return tab

    def close(self):
        self.browser.call("Target.closeTarget", targetId=self.target)
        wait_until("the tab to close", lambda: self.target not in self.browser.targets())
