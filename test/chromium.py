"""Drives Chromium's tabs for a script, at an address that a scene can't have."""
import contextlib
import json
import os
import pathlib
import shutil
import subprocess
import sys
import time

WAIT_SECONDS = 30


def wait_until(condition, what):
    deadline = time.monotonic() + WAIT_SECONDS
    while not condition():
        assert time.monotonic() < deadline, f"gave up waiting until {what}"
        time.sleep(0.05)


class Browser:
    """Speaks the DevTools protocol, whose messages end in a zero byte."""

    def __init__(self, process):
        self.process, self.count, self.unread = process, 0, b""

    def send(self, method, session=None, **params):
        self.count += 1
        message = {"id": self.count, "method": method, "params": params}
        self.process.stdin.write(json.dumps(message | ({"sessionId": session} if session else {})).encode() + b"\0")

    def call(self, method, session=None, **params):
        self.send(method, session, **params)
        while (reply := self.receive()).get("id") != self.count:
            pass
        if "error" in reply:
            raise ConnectionError(reply)
        return reply["result"]

    def receive(self):
        while b"\0" not in self.unread:
            more = self.process.stdout.read(65536)
            assert more, "Chromium has ended"
            self.unread += more
        message, self.unread = self.unread.split(b"\0", 1)
        return json.loads(message)

    def open_tab(self, url):
        return Tab(self, self.call("Target.createTarget", url=url)["targetId"])


class Tab:
    def __init__(self, browser, target):
        self.browser, self.target = browser, target
        self.session = browser.call("Target.attachToTarget", targetId=target, flatten=True)["sessionId"]

    def call(self, method, **params):
        return self.browser.call(method, self.session, **params)

    def run(self, script):
        reply = self.call("Runtime.evaluate", expression=script, returnByValue=True, userGesture=True)
        assert "exceptionDetails" not in reply, reply
        return reply["result"].get("value")

    def wait_for(self, script):
        def is_true():
            with contextlib.suppress(ConnectionError):  # The tab is between two pages.
                return self.run(f"Boolean({script})")

        wait_until(is_true, script)

    def find(self, label):
        """Waits for the control that has this label, and returns a script for it."""
        script = f"""[...document.querySelectorAll("a, button, input, textarea")].find(it =>
          (it.ariaLabel ?? (it.labels?.[0] ?? it).innerText).trim() == {json.dumps(label)})"""
        self.call("Page.bringToFront")
        self.wait_for(script)
        return script

    def value(self, label):
        return self.run(f"{self.find(label)}.value")

    def click(self, label):
        self.run(f"{self.find(label)}.click()")

    def type(self, label, text):
        self.run(f"(it => {{ it.focus(); it.select() }})({self.find(label)})")
        self.call("Input.insertText", text=text)

    def reload(self):
        self.run("window.isOld = true")
        self.call("Page.reload")
        self.wait_for("!window.isOld")

    def duplicate(self):
        """Opens this tab's address in a tab that starts with a copy of its session storage."""
        self.run("void window.open(location.href)")
        copies = lambda: [it for it in self.browser.call("Target.getTargets")["targetInfos"] if it.get("openerId") == self.target]
        wait_until(copies, "the copy opens")
        return Tab(self.browser, copies()[0]["targetId"])

    def crash(self):
        """Ends the page with no warning, as a phone does when it discards a tab."""
        self.browser.send("Page.crash", self.session)
        while self.browser.receive().get("method") != "Inspector.targetCrashed":
            pass

    def close(self):
        self.browser.call("Target.closeTarget", targetId=self.target)


@contextlib.contextmanager
def running(name):
    """Starts a browser in which `name` stands for this machine, and no other name can be reached."""
    program = os.environ.get("CHROME_PATH") or shutil.which("chromium")
    if not program:
        pathlib.Path(os.environ["SKIP_FILE"]).write_text("Chromium wasn't found.")
        sys.exit()
    flags = [
        "--headless",
        "--remote-debugging-pipe",
        "--user-data-dir=profile",
        "--no-proxy-server",
        f"--host-resolver-rules=MAP {name} 127.0.0.1, MAP * ~NOTFOUND, EXCLUDE 127.0.0.1",
    ]
    if os.environ.get("STET_NO_BROWSER_SANDBOX"):
        flags.append("--no-sandbox")
    command = ["sh", "-c", 'exec "$@" 3<&0 4>&1 >chromium.log 2>&1', "sh", program, *flags]
    with subprocess.Popen(command, stdin=subprocess.PIPE, stdout=subprocess.PIPE, bufsize=0) as process:
        try:
            yield Browser(process)
        finally:
            process.terminate()
