"""Reads a screen as Chromium draws it. A scene only has the page's text, which may be drawn in another order."""
import contextlib
import json
import os
import pathlib
import shutil
import subprocess
import sys
import tempfile

HERE = pathlib.Path(__file__).parent


class Tab:
    def __init__(self, browser, lead):
        self.browser, self.site, self.session = browser, f"http://127.0.0.1:{lead.port}", None
        target = self.call("Target.createTarget", url="about:blank")
        self.session = self.call("Target.attachToTarget", flatten=True, **target)["sessionId"]
        self.call("Page.enable")
        name, value = lead.cookie.split("=", 1)
        self.call("Network.setCookie", url=self.site, name=name, value=value)

    def wait_for(self, is_wanted):
        while True:
            message = json.loads(b"".join(iter(self.next_byte, b"\0")))
            if is_wanted(message):
                return message

    def next_byte(self):
        return self.browser.stdout.read(1) or sys.exit("Chromium stopped")

    def call(self, method, **params):
        request = {"id": 1, "method": method, "params": params}
        if self.session:
            request["sessionId"] = self.session
        self.browser.stdin.write(json.dumps(request).encode() + b"\0")
        self.browser.stdin.flush()
        reply = self.wait_for(lambda message: "id" in message)
        assert "result" in reply, (method, reply)
        return reply["result"]

    def lines(self, address, also=()):
        """Each line of a screen and of `also`, as it's written and as it's drawn, without its spaces."""
        self.call("Page.navigate", url=self.site + address)
        self.wait_for(lambda message: message.get("method") == "Page.loadEventFired")
        script = f"({(HERE / 'drawn_lines.js').read_text()})({json.dumps(also)})"
        reply = self.call("Runtime.evaluate", expression=script, awaitPromise=True, returnByValue=True)
        assert "exceptionDetails" not in reply, reply
        return reply["result"]["value"]


@contextlib.contextmanager
def open_tab(lead):
    chromium = shutil.which(os.environ.get("CHROME", "chromium")) or sys.exit("this needs Chromium")
    with tempfile.TemporaryDirectory() as profile:
        flags = ["--headless", "--remote-debugging-pipe", "--window-size=1280,800", f"--user-data-dir={profile}"]
        if os.environ.get("STET_NO_BROWSER_SANDBOX"):  # Stet's own tests go by this too.
            flags.append("--no-sandbox")

        # Chromium takes its calls on descriptor 3 and answers on 4, and stops when they're closed.
        with subprocess.Popen(
            ["sh", "-c", 'exec "$@" 3<&0 4>&1 >/dev/null 2>&1', "sh", HERE.parent / "dev/chromium.sh", *flags],
            env=os.environ | {"REAL_CHROME": chromium},
            stdin=subprocess.PIPE,
            stdout=subprocess.PIPE,
        ) as browser:
            try:
                yield Tab(browser, lead)
            finally:
                browser.stdin.close()
                browser.stdout.read()
