"""Plays the built site in Chromium, for what a page test can't set up."""
import contextlib
import functools
import http.server
import json
import os
import shutil
import signal
import subprocess
import threading
import time


class QuietHandler(http.server.SimpleHTTPRequestHandler):
    def log_message(self, *_):
        pass


@functools.cache
def site_address():
    """Serves the built site until the script ends."""
    handler = functools.partial(QuietHandler, directory=os.environ["SITE"])
    server = http.server.ThreadingHTTPServer(("127.0.0.1", 0), handler)
    threading.Thread(target=server.serve_forever, daemon=True).start()
    return f"http://127.0.0.1:{server.server_port}"


@contextlib.contextmanager
def open_tab(profile):
    """Starts a browser that keeps its data in the folder `profile`. It ends by being killed."""
    names = [os.environ.get("CHROME"), os.environ.get("CHROME_PATH"), "chromium", "google-chrome"]
    program = next(name for name in names if name and shutil.which(name))
    flags = ["--headless", "--window-size=1280,1000", "--force-color-profile=srgb"]

    # On a fast machine a script can change the address so often that Chromium would ignore it.
    flags.append("--disable-ipc-flooding-protection")

    # Chromium won't start its sandbox for root.
    if os.geteuid() == 0 or os.environ.get("STET_NO_BROWSER_SANDBOX"):
        flags.append("--no-sandbox")

    # Chromium takes its commands on file 3, and replies on file 4.
    browser = subprocess.Popen(
        ["sh", "-c", 'exec "$@" 3<&0 4>&1 </dev/null >/dev/null 2>&1', "sh", program, *flags,
         "--remote-debugging-pipe", f"--user-data-dir={profile}"],
        stdin=subprocess.PIPE, stdout=subprocess.PIPE, bufsize=0, start_new_session=True,
    )
    try:
        yield Tab(browser)
    finally:
        os.killpg(browser.pid, signal.SIGKILL)
        browser.wait()


class Tab:
    def __init__(self, browser):
        self.browser, self.unread, self.calls, self.session = browser, b"", 0, {}
        target = self.call("Target.createTarget", url="about:blank")
        self.session = self.call("Target.attachToTarget", **target, flatten=True)
        self.set_media({})

    def call(self, method, **params):
        self.calls += 1
        command = {"id": self.calls, "method": method, "params": params, **self.session}
        self.browser.stdin.write(json.dumps(command).encode() + b"\0")
        while True:
            while b"\0" not in self.unread:
                more = self.browser.stdout.read(1 << 20)
                assert more, "Chromium has quit"
                self.unread += more
            text, self.unread = self.unread.split(b"\0", 1)
            reply = json.loads(text)
            if reply.get("id") == self.calls:
                assert "result" in reply, reply
                return reply["result"]

    def set_media(self, features):
        """Motion is always reduced, so that a patch goes up at once."""
        features = {"prefers-reduced-motion": "reduce", **features}
        listed = [{"name": name, "value": value} for name, value in features.items()]
        self.call("Emulation.setEmulatedMedia", features=listed)

    def evaluate(self, code):
        reply = self.call("Runtime.evaluate", expression=code, returnByValue=True, awaitPromise=True)
        assert "exceptionDetails" not in reply, reply
        return reply["result"].get("value")

    def text(self):
        return self.evaluate("document.body.innerText")

    def visit(self, address):
        self.call("Page.navigate", url=site_address() + address)

    def press(self, *keys):
        for key in keys:
            for kind in ["keyDown", "keyUp"]:
                self.call("Input.dispatchKeyEvent", type=kind, key=key)

    def click(self, label):
        self.evaluate(f"""[...document.querySelectorAll('button')]
            .find(it => (it.ariaLabel ?? it.innerText) == {json.dumps(label)}).click()""")

    def wait_for_heading(self, text):
        deadline = time.monotonic() + 30
        while True:
            shown = self.evaluate("[...document.querySelectorAll('h2')].map(h => h.innerText)")
            if any(text in heading for heading in shown):
                return
            assert time.monotonic() < deadline, f"the page shows {shown}, and not {text!r}"
            time.sleep(0.05)
