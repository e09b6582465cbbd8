#!/usr/bin/env python3
"""The built page is the same whichever guess is sealed.

Each check opens two games that differ in a secret, and compares the whole document. It's a script
because a page test can only ask about the attributes that it thinks to name.
"""
import copy
import json
import sys
import time

import chromium

OTHER = {"lemon": "melon", "melon": "lemon"}

# The parts that a check expects to differ: the player's own heaps, and the fruit on the scale.
HEAPS = ".bin g"
FRUIT = ".specimen .picture, .machine"


class Page(chromium.Tab):
    """A tab that plays the game."""

    def saved(self):
        text = self.run("localStorage['lemon-melon.game']")
        return json.loads(text)["game"]

    def open(self, game):
        text = json.dumps(json.dumps({"game": game}))
        self.run(f"localStorage['lemon-melon.game'] = {text}; window.isOld = true")
        self.send("Page.reload")
        self.wait_for(".specimen")

    def call(self, label):
        """Labels a fruit, and waits until it has landed."""
        answers = [call["answer"] for call in self.saved()["calls"]]
        turn, heap = len(answers), answers.count(label)
        while len(self.saved()["calls"]) == turn:  # No call is taken just after another.
            self.click(f".bin.{label}")
            time.sleep(0.02)
        self.wait_for(f".bin.{label} g:nth-of-type({heap + 1})")
        self.wait_for(".counter:not(:has(.leaving))")

    def swipe_partway(self):
        box = self.run("document.querySelector('.specimen').getBoundingClientRect().toJSON()")
        x, y = box["x"] + box["width"] / 2, box["y"] + box["height"] / 2
        for kind, shift in [("mousePressed", 0), ("mouseMoved", 90)]:
            self.send("Input.dispatchMouseEvent", type=kind, x=x + shift, y=y, button="left")
        self.wait_for(".specimen .tag")

    def let_go(self):
        self.send("Input.dispatchMouseEvent", type="mouseReleased", x=0, y=0, button="left")

    def document(self, without):
        """The address, the focus and all of the markup, a tag to a line."""
        return self.run("""(without => {
          const page = document.documentElement.cloneNode(true)
          if (without) page.querySelectorAll(without).forEach(part => part.remove())
          const focus = document.activeElement.cloneNode(false).outerHTML
          return [location.href, focus, ...page.outerHTML.split(/(?=<)/)]
        })""" + f"({json.dumps(without)})")


def expect_same(what, first, second):
    assert len(first) > 30, f"{what}: the page is nearly empty"
    for a, b in zip(first + ["the end"], second + ["the end"]):
        if a != b:
            sys.exit(f"The page gives away {what}:\n  {a[:300]}\n  {b[:300]}")


def play(page):
    """Plays a game by size, and returns what was saved at each turn."""
    # The seed is fixed, so that every run tries the same games.
    lemon = {"shape": 0, "size": 0, "color": 0, "rind": 0}
    page.open({"seed": 1, "calls": [], "waiting": {"fruit": lemon}})
    games = []
    for turn in range(40):
        if turn in (8, 30):
            page.click(".slate button")
        games.append(page.saved())
        page.call("melon" if games[-1]["waiting"]["fruit"]["size"] > 50 else "lemon")
    return games


def with_other_guess(game):
    other = copy.deepcopy(game)
    if other["waiting"].get("guess"):
        other["waiting"]["guess"] = OTHER[other["waiting"]["guess"]]
    return other


def with_backward_line(game):
    """The same fruit and opened envelopes, for a player whose first 30 calls went the other way."""
    other = with_other_guess(game)
    for call in other["calls"][:30]:
        call["answer"] = OTHER[call["answer"]]
    return other


def seen_in(page, game, without):
    """What shows at rest, and then partway through a swipe."""
    page.open(game)
    seen = page.document(without)
    page.swipe_partway()
    seen += page.document(without)
    page.let_go()
    return seen


def seen_as_sealed(page, game):
    """What shows once a call has sealed each of the two guesses, which takes a few seeds."""
    seen = {}
    for seed in range(40):
        page.open({**game, "seed": seed})
        page.call("lemon")
        seen[page.saved()["waiting"]["guess"]] = page.document(FRUIT)
        if len(seen) == 2:
            return seen["lemon"], seen["melon"]
    sys.exit("Forty seeds all gave one guess.")


def check(page):
    games = play(page)
    for turn in range(30, 40):
        pair = [seen_in(page, it, None) for it in (games[turn], with_other_guess(games[turn]))]
        expect_same(f"the guess that's saved for turn {turn}", *pair)

    # A screen could also work the guess out again, from the earlier calls.
    for turn in (4, 12, 29, 30, 31, 35):
        pair = [seen_in(page, it, HEAPS) for it in (games[turn], with_backward_line(games[turn]))]
        expect_same(f"the line at turn {turn}", *pair)

    # The first guess is sealed behind the slate, and the others as a fruit lands.
    for turn in (29, 30, 38):
        expect_same(f"the guess that turn {turn} seals", *seen_as_sealed(page, games[turn]))


with chromium.opened(Page) as tab:
    check(tab)
