"""Drives the built site in Chromium, for the scripts in this folder. It isn't a test itself."""
import contextlib, functools, http.server, json, os, shutil, subprocess, tempfile, threading, time

CTRL, SHIFT = 2, 8
PATIENCE = 90  # This is how many seconds to wait for the page.


class Page:
    """A tab, which is driven by the DevTools protocol over Chromium's pipes."""

    def __init__(self, browser, url):
        self.browser, self.session, self.last_id = browser, {}, 0
        target = self.call("Target.createTarget", url="about:blank")
        self.session = self.call("Target.attachToTarget", flatten=True, **target)

        # Only a tab that has the focus may use the clipboard.
        self.call("Emulation.setFocusEmulationEnabled", enabled=True)
        clipboard = ["clipboardReadWrite", "clipboardSanitizedWrite"]
        self.call("Browser.grantPermissions", permissions=clipboard)
        self.call("Page.navigate", url=url)

    def call(self, method, **params):
        self.last_id += 1
        request = {"id": self.last_id, "method": method, "params": params, **self.session}
        self.browser.stdin.write(json.dumps(request).encode() + b"\0")
        self.browser.stdin.flush()
        while (reply := self.receive()).get("id") != self.last_id:
            pass
        return reply["result"]

    def receive(self):
        message = bytearray()
        while (byte := self.browser.stdout.read(1)) != b"\0":
            assert byte, "Chromium has quit"
            message += byte
        return json.loads(message)

    def run(self, script):
        reply = self.call("Runtime.evaluate", expression=script, returnByValue=True, awaitPromise=True)
        assert "exceptionDetails" not in reply, reply
        return reply["result"].get("value")

    def wait_for(self, condition):
        deadline = time.time() + PATIENCE
        while not self.run(condition):
            assert time.time() < deadline, f"this never became true: {condition}"
            time.sleep(0.02)

    def settle(self):
        """Waits until the page has been drawn again."""
        self.run("new Promise(done => requestAnimationFrame(() => requestAnimationFrame(done)))")

    def find(self, selector, label=None):
        """Waits for an element, with this label if there is one, and returns a script that gives it."""
        script = f"document.querySelector({json.dumps(selector)})"
        if label is not None:
            has_label = f"it => (it.ariaLabel ?? it.textContent) == {json.dumps(label)}"
            script = f"[...document.querySelectorAll({json.dumps(selector)})].find({has_label})"
        self.wait_for(f"{script} != null")
        return script

    def click(self, selector, label=None):
        self.run(f"{self.find(selector, label)}.click()")
        self.settle()

    def focus(self, selector):
        self.run(f"{self.find(selector)}.focus()")

    def press(self, key, modifiers=0):
        code = {"Enter": 13, "Tab": 9, "Backspace": 8, "End": 35}.get(key) or ord(key.upper())
        text = "" if modifiers else {"Enter": "\r"}.get(key, key if len(key) == 1 else "")
        event = {"key": key, "modifiers": modifiers, "windowsVirtualKeyCode": code}
        self.call("Input.dispatchKeyEvent", type="keyDown", text=text, **event)
        self.call("Input.dispatchKeyEvent", type="keyUp", **event)
        self.settle()

    def paste(self, selector, text):
        """Pastes over all that's in a field, with real keys, so that the browser can undo it."""
        self.run(f"navigator.clipboard.writeText({json.dumps(text)})")
        self.focus(selector)
        self.press("a", CTRL)
        self.press("v", CTRL)
        assert self.value(selector) == text

    def value(self, selector):
        return self.run(f"{self.find(selector)}.value")

    def texts(self, selector):
        self.find(selector)
        return self.run(f"[...document.querySelectorAll('{selector}')].map(it => it.textContent)")


@contextlib.contextmanager
def open_site():
    handler = functools.partial(http.server.SimpleHTTPRequestHandler, directory=os.environ["SITE"])
    server = http.server.ThreadingHTTPServer(("127.0.0.1", 0), handler)
    threading.Thread(target=server.serve_forever, daemon=True).start()
    chromium = os.environ.get("CHROME_PATH") or shutil.which("chromium") or "google-chrome"
    with tempfile.TemporaryDirectory(ignore_cleanup_errors=True) as profile:
        flags = ["--headless", "--no-sandbox", "--remote-debugging-pipe", f"--user-data-dir={profile}"]
        command = ["sh", "-c", 'exec "$@" 3<&0 4>&1 >/dev/null 2>&1', "sh", chromium, *flags]
        with subprocess.Popen(command, stdin=subprocess.PIPE, stdout=subprocess.PIPE) as browser:
            try:
                yield Page(browser, f"http://127.0.0.1:{server.server_port}/")
            finally:
                browser.terminate()
