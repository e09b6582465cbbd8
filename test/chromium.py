"""Opens the built page in Chromium, for the scripts beside this file."""
import contextlib
import functools
import http.server
import json
import os
import shutil
import signal
import subprocess
import sys
import tempfile
import threading
import time


class Tab:
    """One tab of Chromium, driven through its debugging pipe."""

    def __init__(self, chromium, profile, address):
        self.address, self.session, self.unread, self.sent = address, None, b"", 0
        flags = ["--headless", "--disable-background-networking", "--remote-debugging-pipe",
                 f"--user-data-dir={profile}"]
        if os.geteuid() == 0 or os.environ.get("STET_NO_BROWSER_SANDBOX"):
            flags.append("--no-sandbox")  # Root can't have one.
        self.process = subprocess.Popen(
            ["sh", "-c", 'exec "$@" 3<&0 4>&1 >/dev/null 2>&1', "sh", chromium, *flags],
            stdin=subprocess.PIPE, stdout=subprocess.PIPE, bufsize=0, start_new_session=True)

    def start(self):
        target = self.send("Target.createTarget", url=self.address)["targetId"]
        self.session = self.send("Target.attachToTarget", targetId=target, flatten=True)["sessionId"]
        self.wait_for(".welcome, .ending")

    def close(self):
        os.killpg(self.process.pid, signal.SIGKILL)
        self.process.wait()

    def send(self, method, **params):
        self.sent += 1
        message = {"id": self.sent, "method": method, "params": params}
        if self.session:
            message["sessionId"] = self.session
        self.process.stdin.write(json.dumps(message).encode() + b"\0")
        while True:
            while b"\0" not in self.unread:
                self.unread += self.process.stdout.read(1 << 20) or sys.exit("Chromium has quit.")
            text, self.unread = self.unread.split(b"\0", 1)
            reply = json.loads(text)
            if reply.get("id") == self.sent:
                if "error" in reply:
                    raise ConnectionError(reply["error"])
                return reply["result"]

    def run(self, script):
        reply = self.send("Runtime.evaluate", expression=script, returnByValue=True)
        assert "exceptionDetails" not in reply, reply
        return reply["result"].get("value")

    def wait_for(self, selector):
        while True:
            try:
                if self.run(f"!window.isOld && !!document.querySelector({selector!r})"):
                    return
            except ConnectionError:  # One document is giving way to the next.
                pass
            time.sleep(0.01)

    def click(self, selector):
        self.wait_for(selector)
        self.run(f"document.querySelector({selector!r}).click()")


class QuietFiles(http.server.SimpleHTTPRequestHandler):
    def log_message(self, *_):
        pass


@contextlib.contextmanager
def opened(kind=Tab):
    """A tab of this kind at the first screen, in a browser of its own."""
    names = [os.environ.get("CHROME"), os.environ.get("CHROME_PATH"), "chromium", "google-chrome"]
    chromium = next((name for name in names if name and shutil.which(name)), None)
    if not chromium:
        sys.exit("This needs Chromium, on PATH or in CHROME_PATH.")

    signal.signal(signal.SIGALRM, lambda *_: sys.exit("The page never showed what was awaited."))
    signal.alarm(240)
    files = functools.partial(QuietFiles, directory=os.environ["SITE"])
    server = http.server.ThreadingHTTPServer(("127.0.0.1", 0), files)
    threading.Thread(target=server.serve_forever, daemon=True).start()
    profile = tempfile.mkdtemp()
    tab = kind(chromium, profile, f"http://127.0.0.1:{server.server_port}/")
    try:
        tab.start()
        yield tab
    finally:
        tab.close()
        shutil.rmtree(profile, ignore_errors=True)
