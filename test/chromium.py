"""Drives Chromium, for what a scene can't measure, such as where each character is drawn."""
import json
import os
import shutil
import subprocess
import sys
import time
from contextlib import contextmanager

# The server's first drawing of a screen takes no clicks, and the page soon replaces it.
IS_THERE = "selector => document.body?.firstChild?.data != 'first-draw' && !!document.querySelector(selector)"


class Tab:
    def __init__(self, browser):
        self.browser, self.session, self.last_id, self.unread = browser, {}, 0, b""
        target = self.send("Target.createTarget", url="about:blank")["targetId"]
        attached = self.send("Target.attachToTarget", targetId=target, flatten=True)
        self.session = {"sessionId": attached["sessionId"]}

    def send(self, method, **params):
        self.last_id += 1
        message = {"id": self.last_id, "method": method, "params": params} | self.session
        self.browser.stdin.write(json.dumps(message).encode() + b"\0")
        self.browser.stdin.flush()
        while True:
            while b"\0" not in self.unread:
                chunk = self.browser.stdout.read1()
                assert chunk, "Chromium has ended"
                self.unread += chunk
            line, self.unread = self.unread.split(b"\0", 1)
            reply = json.loads(line)
            if reply.get("id") == self.last_id:
                assert "error" not in reply, reply
                return reply["result"]

    def run(self, function, *arguments):
        """Calls a JavaScript function in the page."""
        expression = f"({function})(...{json.dumps(arguments)})"
        reply = self.send("Runtime.evaluate", expression=expression, returnByValue=True)
        assert "exceptionDetails" not in reply, reply
        return reply["result"].get("value")

    def wait_for(self, selector):
        for _ in range(1500):
            if self.run(IS_THERE, selector):
                return
            time.sleep(0.02)
        raise TimeoutError(f"There is no {selector} in: {self.run('() => document.body.innerText')!r}")

    def visit(self, cookie, path):
        # An open page reloads itself when its user changes, which could overtake this visit.
        self.send("Page.navigate", url="about:blank")
        self.wait_for("body:empty")
        self.send("Network.clearBrowserCookies")
        for pair in cookie.split("; "):
            name, value = pair.split("=", 1)
            self.send("Network.setCookie", name=name, value=value, url=os.environ["URL"])
        self.send("Page.navigate", url=os.environ["URL"] + path)
        self.wait_for(".shell h1")

    def click(self, selector):
        self.wait_for(selector)
        self.run("selector => document.querySelector(selector).click()", selector)


@contextmanager
def open_tab():
    program = shutil.which("chromium") or shutil.which("chromium-browser") or shutil.which("google-chrome")
    if not program:
        with open(os.environ["SKIP_FILE"], "w") as reason:
            reason.write("Chromium isn't installed.")
        sys.exit(0)

    flags = ["--headless", "--remote-debugging-pipe", "--user-data-dir=profile", "--window-size=1280,900"]
    if os.environ.get("STET_NO_BROWSER_SANDBOX"):
        flags.append("--no-sandbox")

    # Chromium reads its commands from descriptor 3, and answers on 4.
    command = ["sh", "-c", 'exec "$@" 3<&0 4>&1 </dev/null >chromium.log 2>&1', "sh", program, *flags]
    browser = subprocess.Popen(command, stdin=subprocess.PIPE, stdout=subprocess.PIPE)
    try:
        yield Tab(browser)
    finally:
        browser.terminate()
        browser.wait()
