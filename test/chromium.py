"""Drives a real Chromium, for the one thing that a page test can't do, which is to kill it."""
import fcntl
import json
import os
import select
import shutil
import signal
import subprocess
import time

PROGRAM = os.environ.get("CHROME_PATH") or shutil.which("chromium")
PATIENCE = 60  # In seconds.


class Browser:
    """One tab, on a profile's folder. Leaving its `with` kills the browser outright."""

    def __init__(self, profile):
        (its_input, self.commands), (self.replies, its_output) = os.pipe(), os.pipe()

        def attach_pipes():
            ends = [fcntl.fcntl(end, fcntl.F_DUPFD, 10) for end in (its_input, its_output)]
            os.dup2(ends[0], 3)
            os.dup2(ends[1], 4)

        flags = ["--headless", "--remote-debugging-pipe", "--window-size=1280,1000"]
        if os.geteuid() == 0:
            flags.append("--no-sandbox")  # Chromium has no sandbox for root.
        self.process = subprocess.Popen(
            [PROGRAM, *flags, f"--user-data-dir={profile}", "about:blank"],
            preexec_fn=attach_pipes,
            close_fds=False,
            start_new_session=True,
            stdout=subprocess.DEVNULL,
            stderr=subprocess.DEVNULL,
        )
        os.close(its_input)
        os.close(its_output)
        self.unread, self.calls, self.session = b"", 0, {}
        self.input_time = None  # If it's set, input is dated then, as if it had been queued since.

    def __enter__(self):
        tab = self.call("Target.createTarget", url="about:blank")
        self.session = self.call("Target.attachToTarget", flatten=True, **tab)
        self.call("Page.enable")
        return self

    def __exit__(self, *_):
        if self.process.poll() is None:
            os.killpg(self.process.pid, signal.SIGKILL)
            self.process.wait()
        os.close(self.commands)
        os.close(self.replies)

    def quit(self):
        """Closes the browser properly, so that all of its storage reaches the disk."""
        self.session = {}
        self.call("Browser.close")
        self.process.wait(PATIENCE)

    def call(self, method, **params):
        self.calls += 1
        command = {"id": self.calls, "method": method, "params": params, **self.session}
        os.write(self.commands, json.dumps(command).encode() + b"\0")
        while True:
            while b"\0" not in self.unread:
                assert select.select([self.replies], [], [], PATIENCE)[0], f"{method} hung"
                more = os.read(self.replies, 65536)
                assert more, "Chromium has gone"
                self.unread += more
            text, self.unread = self.unread.split(b"\0", 1)
            reply = json.loads(text)
            if reply.get("id") == self.calls:
                assert "error" not in reply, reply
                return reply["result"]

    def evaluate(self, script):
        reply = self.call("Runtime.evaluate", expression=script, returnByValue=True)
        assert "exceptionDetails" not in reply, reply
        return reply["result"].get("value")

    def run_before_each_page(self, script):
        self.call("Page.addScriptToEvaluateOnNewDocument", source=script)

    def visit(self, address):
        self.evaluate("window.is_left = true")
        self.call("Page.navigate", url=address)
        self.wait_until("!window.is_left")

    def wait_until(self, condition):
        deadline = time.monotonic() + PATIENCE
        while not self.evaluate(condition):
            assert time.monotonic() < deadline, f"it never came true that {condition}"
            time.sleep(0.005)

    def wait_for(self, selector):
        self.wait_until(f"document.querySelector({json.dumps(selector)}) != null")

    def send_input(self, method, **event):
        self.call(f"Input.{method}", timestamp=self.input_time or time.time(), **event)

    def press(self, key):
        for kind in ("keyDown", "keyUp"):
            self.send_input("dispatchKeyEvent", type=kind, key=key, code=f"Key{key.upper()}")

    def mouse(self, kind, point, button="left"):
        x, y = point
        self.send_input("dispatchMouseEvent", type=kind, x=x, y=y, button=button, clickCount=1)

    def click(self, point, button="left"):
        self.mouse("mousePressed", point, button)
        self.mouse("mouseReleased", point, button)
