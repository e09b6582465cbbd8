#!/usr/bin/env python3
"""The built page is the same whichever guess is sealed.

Each check opens two games that differ in a secret, and compares the whole document. It's a script
because a page test can only ask about the attributes that it thinks to name.
"""
import copy
import functools
import http.server
import json
import os
import shutil
import signal
import subprocess
import sys
import tempfile
import threading
import time

OTHER = {"lemon": "melon", "melon": "lemon"}

# The parts that a check expects to differ: the player's own heaps, and the fruit on the scale.
HEAPS = ".bin g"
FRUIT = ".specimen .picture, .machine"


class Page:
    """One tab of Chromium, driven through its debugging pipe."""

    def __init__(self, chromium, profile, address):
        self.address, self.session, self.unread, self.sent = address, None, b"", 0
        flags = ["--headless", "--disable-background-networking", "--remote-debugging-pipe",
                 f"--user-data-dir={profile}"]
        if os.geteuid() == 0 or os.environ.get("STET_NO_BROWSER_SANDBOX"):
            flags.append("--no-sandbox")  # Root can't have one.
        self.process = subprocess.Popen(
            ["sh", "-c", 'exec "$@" 3<&0 4>&1 >/dev/null 2>&1', "sh", chromium, *flags],
            stdin=subprocess.PIPE, stdout=subprocess.PIPE, bufsize=0, start_new_session=True)

    def start(self):
        target = self.send("Target.createTarget", url=self.address)["targetId"]
        self.session = self.send("Target.attachToTarget", targetId=target, flatten=True)["sessionId"]
        self.wait_for(".welcome")

    def close(self):
        os.killpg(self.process.pid, signal.SIGKILL)
        self.process.wait()

    def send(self, method, **params):
        self.sent += 1
        message = {"id": self.sent, "method": method, "params": params}
        if self.session:
            message["sessionId"] = self.session
        self.process.stdin.write(json.dumps(message).encode() + b"\0")
        while True:
            while b"\0" not in self.unread:
                self.unread += self.process.stdout.read(1 << 20) or sys.exit("Chromium has quit.")
            text, self.unread = self.unread.split(b"\0", 1)
            reply = json.loads(text)
            if reply.get("id") == self.sent:
                if "error" in reply:
                    raise ConnectionError(reply["error"])
                return reply["result"]

    def run(self, script):
        reply = self.send("Runtime.evaluate", expression=script, returnByValue=True)
        assert "exceptionDetails" not in reply, reply
        return reply["result"].get("value")

    def wait_for(self, selector):
        while True:
            try:
                if self.run(f"!window.isOld && !!document.querySelector({selector!r})"):
                    return
            except ConnectionError:  # One document is giving way to the next.
                pass
            time.sleep(0.01)

    def saved(self):
        text = self.run("localStorage['lemon-melon.game']")
        return json.loads(text)["game"]

    def open(self, game):
        text = json.dumps(json.dumps({"game": game}))
        self.run(f"localStorage['lemon-melon.game'] = {text}; window.isOld = true")
        self.send("Page.reload")
        self.wait_for(".specimen")

    def click(self, selector):
        self.wait_for(selector)
        self.run(f"document.querySelector({selector!r}).click()")

    def call(self, label):
        """Labels a fruit, and waits until it has landed."""
        answers = [call["answer"] for call in self.saved()["calls"]]
        turn, heap = len(answers), answers.count(label)
        while len(self.saved()["calls"]) == turn:  # No call is taken just after another.
            self.click(f".bin.{label}")
            time.sleep(0.02)
        self.wait_for(f".bin.{label} g:nth-of-type({heap + 1})")
        self.wait_for(".counter:not(:has(.leaving))")

    def swipe_partway(self):
        box = self.run("document.querySelector('.specimen').getBoundingClientRect().toJSON()")
        x, y = box["x"] + box["width"] / 2, box["y"] + box["height"] / 2
        for kind, shift in [("mousePressed", 0), ("mouseMoved", 90)]:
            self.send("Input.dispatchMouseEvent", type=kind, x=x + shift, y=y, button="left")
        self.wait_for(".specimen .tag")

    def let_go(self):
        self.send("Input.dispatchMouseEvent", type="mouseReleased", x=0, y=0, button="left")

    def document(self, without):
        """The address, the focus and all of the markup, a tag to a line."""
        return self.run("""(without => {
          const page = document.documentElement.cloneNode(true)
          if (without) page.querySelectorAll(without).forEach(part => part.remove())
          const focus = document.activeElement.cloneNode(false).outerHTML
          return [location.href, focus, ...page.outerHTML.split(/(?=<)/)]
        })""" + f"({json.dumps(without)})")


def expect_same(what, first, second):
    assert len(first) > 30, f"{what}: the page is nearly empty"
    for a, b in zip(first + ["the end"], second + ["the end"]):
        if a != b:
            sys.exit(f"The page gives away {what}:\n  {a[:300]}\n  {b[:300]}")


def play(page):
    """Plays a game by size, and returns what was saved at each turn."""
    # The seed is fixed, so that every run tries the same games.
    lemon = {"shape": 0, "size": 0, "color": 0, "rind": 0}
    page.open({"seed": 1, "calls": [], "waiting": {"fruit": lemon}})
    games = []
    for turn in range(40):
        if turn in (8, 30):
            page.click(".slate button")
        games.append(page.saved())
        page.call("melon" if games[-1]["waiting"]["fruit"]["size"] > 50 else "lemon")
    return games


def with_other_guess(game):
    other = copy.deepcopy(game)
    if other["waiting"].get("guess"):
        other["waiting"]["guess"] = OTHER[other["waiting"]["guess"]]
    return other


def with_backward_line(game):
    """The same fruit and opened envelopes, for a player whose first 30 calls went the other way."""
    other = with_other_guess(game)
    for call in other["calls"][:30]:
        call["answer"] = OTHER[call["answer"]]
    return other


def seen_in(page, game, without):
    """What shows at rest, and then partway through a swipe."""
    page.open(game)
    seen = page.document(without)
    page.swipe_partway()
    seen += page.document(without)
    page.let_go()
    return seen


def seen_as_sealed(page, game):
    """What shows once a call has sealed each of the two guesses, which takes a few seeds."""
    seen = {}
    for seed in range(40):
        page.open({**game, "seed": seed})
        page.call("lemon")
        seen[page.saved()["waiting"]["guess"]] = page.document(FRUIT)
        if len(seen) == 2:
            return seen["lemon"], seen["melon"]
    sys.exit("Forty seeds all gave one guess.")


def check(page):
    games = play(page)
    for turn in range(30, 40):
        pair = [seen_in(page, it, None) for it in (games[turn], with_other_guess(games[turn]))]
        expect_same(f"the guess that's saved for turn {turn}", *pair)

    # A screen could also work the guess out again, from the earlier calls.
    for turn in (4, 12, 29, 30, 31, 35):
        pair = [seen_in(page, it, HEAPS) for it in (games[turn], with_backward_line(games[turn]))]
        expect_same(f"the line at turn {turn}", *pair)

    # The first guess is sealed behind the slate, and the others as a fruit lands.
    for turn in (29, 30, 38):
        expect_same(f"the guess that turn {turn} seals", *seen_as_sealed(page, games[turn]))


class QuietFiles(http.server.SimpleHTTPRequestHandler):
    def log_message(self, *_):
        pass


def main():
    names = [os.environ.get("CHROME"), os.environ.get("CHROME_PATH"), "chromium", "google-chrome"]
    chromium = next((name for name in names if name and shutil.which(name)), None)
    if not chromium:
        sys.exit("This needs Chromium, on PATH or in CHROME_PATH.")

    signal.signal(signal.SIGALRM, lambda *_: sys.exit("The page never showed what was awaited."))
    signal.alarm(240)
    files = functools.partial(QuietFiles, directory=os.environ["SITE"])
    server = http.server.ThreadingHTTPServer(("127.0.0.1", 0), files)
    threading.Thread(target=server.serve_forever, daemon=True).start()
    profile = tempfile.mkdtemp()
    page = Page(chromium, profile, f"http://127.0.0.1:{server.server_port}/")
    try:
        page.start()
        check(page)
    finally:
        page.close()
        shutil.rmtree(profile, ignore_errors=True)


main()
