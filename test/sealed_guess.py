#!/usr/bin/env python3
"""The built page is the same whichever guess is sealed.

Each check opens two games that differ in a secret, and compares the whole document after every
change to it, however brief. It's a script because a page test can only ask about the attributes
that it thinks to name, at the times that it thinks to ask.
"""
import copy
import itertools
import json
import sys
import time

import chromium
from steps import GAME, open_game

OTHER = {"lemon": "melon", "melon": "lemon"}

# The parts that a check expects to differ: the player's own heaps, and the fruit on the scale.
HEAPS = ".bin g"
FRUIT = ".specimen .picture, .machine"

# This runs before the page's own code, and keeps a copy of each state that the counter is in.
RECORDER = """
  window.moments = []
  const record = () => document.querySelector('.counter') && moments.push({
    address: location.href,
    focus: document.activeElement.cloneNode(false).outerHTML,
    page: document.documentElement.cloneNode(true),
  })
  const everything = {subtree: true, childList: true, attributes: true, characterData: true}
  new MutationObserver(record).observe(document, everything)
  window.record = record
"""


class Page(chromium.Tab):
    """A tab that plays the game, and remembers all that it has shown since it opened one."""

    def start(self):
        super().start()
        self.send("Page.enable")
        self.send("Page.addScriptToEvaluateOnNewDocument", source="{" + RECORDER + "}")

    def saved(self):
        return json.loads(self.run(GAME))["game"]

    def open(self, game):
        open_game(self, game, self.address)
        self.wait_for(".specimen")

    def call(self, label):
        """Labels a fruit, and waits until it has landed."""
        answers = [call["answer"] for call in self.saved()["calls"]]
        turn, heap = len(answers), answers.count(label)
        while len(self.saved()["calls"]) == turn:  # No call is taken just after another.
            self.click(f".bin.{label}")
            time.sleep(0.02)
        self.wait_for(f".bin.{label} g:nth-of-type({heap + 1})")
        self.wait_for(".counter:not(:has(.leaving))")

    def swipe_partway(self):
        box = self.run("document.querySelector('.specimen').getBoundingClientRect().toJSON()")
        x, y = box["x"] + box["width"] / 2, box["y"] + box["height"] / 2
        for kind, shift in [("mousePressed", 0), ("mouseMoved", 90)]:
            self.send("Input.dispatchMouseEvent", type=kind, x=x + shift, y=y, button="left")
        self.wait_for(".specimen .tag")

    def let_go(self):
        self.send("Input.dispatchMouseEvent", type="mouseReleased", x=0, y=0, button="left")

    def history(self, without):
        """The address, the focus and all of the markup at each moment so far, a tag to a line."""
        moments = self.run("""(without => (record(), moments.map(({address, focus, page}) => {
          page = page.cloneNode(true)
          if (without) page.querySelectorAll(without).forEach(part => part.remove())
          return [address, focus, ...page.outerHTML.split(/(?=<)/)]
        })))""" + f"({json.dumps(without)})")
        return [line for moment, _ in itertools.groupby(moments) for line in moment]

    def looks_of(self, parts):
        """How many ways these parts have been drawn so far."""
        return self.run("""(parts => new Set(moments.map(({page}) =>
          [...page.querySelectorAll(parts)].map(part => part.outerHTML).join()
        )).size)""" + f"({json.dumps(parts)})")


def expect_same(what, first, second):
    assert len(first) > 30, f"{what}: the page is nearly empty"
    for a, b in zip(first + ["the end"], second + ["the end"]):
        if a != b:
            sys.exit(f"The page gives away {what}:\n  {a[:300]}\n  {b[:300]}")


def play(page):
    """Plays a game by size, and returns what was saved at each turn."""
    # The seed is fixed, so that every run tries the same games.
    lemon = {"shape": 0, "size": 0, "color": 0, "rind": 0}
    page.open({"seed": 1, "calls": [], "waiting": {"fruit": lemon}})
    games = []
    for turn in range(40):
        if turn in (8, 30):
            page.click(".slate button")
        games.append(page.saved())
        page.call("melon" if games[-1]["waiting"]["fruit"]["size"] > 50 else "lemon")
    return games


def with_other_guess(game):
    other = copy.deepcopy(game)
    if other["waiting"].get("guess"):
        other["waiting"]["guess"] = OTHER[other["waiting"]["guess"]]
    return other


def with_backward_line(game):
    """The same fruit and opened envelopes, for a player whose first 30 calls went the other way."""
    other = with_other_guess(game)
    for call in other["calls"][:30]:
        call["answer"] = OTHER[call["answer"]]
    return other


def seen_in(page, game, without):
    """What shows from the time that the page loads until partway through a swipe."""
    page.open(game)
    page.swipe_partway()
    seen = page.history(without)
    page.let_go()
    return seen


def seen_as_sealed(page, game, label):
    """What shows until a fruit has landed, as its call seals each guess. That takes a few seeds."""
    seen = {}
    for seed in range(40):
        page.open({**game, "seed": seed})
        page.call(label)
        seen[page.saved()["waiting"]["guess"]] = page.history(FRUIT)

        # The parts that are left out show one fruit and then the next, and nothing in between.
        if page.looks_of(FRUIT) != 2:
            sys.exit("The fruit or the scale changes while the last fruit is in flight.")
        if len(seen) == 2:
            return seen["lemon"], seen["melon"]
    sys.exit("Forty seeds all gave one guess.")


def check(page):
    games = play(page)
    for turn in range(30, 40):
        pair = [seen_in(page, it, None) for it in (games[turn], with_other_guess(games[turn]))]
        expect_same(f"the guess that's saved for turn {turn}", *pair)

    # A screen could also work the guess out again, from the earlier calls.
    for turn in (4, 12, 29, 30, 31, 35):
        pair = [seen_in(page, it, HEAPS) for it in (games[turn], with_backward_line(games[turn]))]
        expect_same(f"the line at turn {turn}", *pair)

    # The first guess is sealed behind the slate, and the others as a fruit flies to its crate.
    for turn in range(29, 39):
        pair = seen_as_sealed(page, games[turn], "melon" if turn in (31, 33, 35, 37) else "lemon")
        assert turn == 29 or any('class="leaving' in line for line in pair[0]), "no flight was seen"
        expect_same(f"the guess that turn {turn} seals", *pair)


with chromium.opened(Page) as tab:
    check(tab)
