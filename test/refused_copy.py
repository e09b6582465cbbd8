#!/usr/bin/env python3
"""Where the browser won't copy, the player is still given their link, or the group's.

It's a script because a page test's browser always copies.
"""
import base64
import re

import chromium
from steps import give_name, open_finished

NOTICES = "[...document.querySelectorAll('.toast')].map(toast => toast.innerText)"


def arrive(tab, address):
    """Opens the page as someone who has gone by color, and has no name or friends yet."""
    tab.run("localStorage.clear()")
    open_finished(tab, "color", address)


def deny_permission(tab):
    tab.send("Browser.setPermission", permission={"name": "clipboard-write"}, setting="denied")


def remove_clipboard(tab):
    """A page that's served by plain HTTP has none."""
    tab.run("delete Navigator.prototype.clipboard")


def skip_an_hour(tab):
    """From now on, the tab's clock jumps straight to each timer."""
    tab.run("setTimeout(() => document.body.classList.add('later'), 3600 * 1000)")
    tab.send("Emulation.setVirtualTimePolicy", policy="advance")
    tab.wait_for("body.later")


def ask_for_link(tab, refuse):
    """Presses Copy my link as Pat, and returns the link that the notice gives."""
    arrive(tab, tab.address)
    refuse(tab)
    tab.run("document.execCommand = () => false")  # The page tries this older way too.
    tab.click(".prize .primary")
    give_name(tab, "Pat")
    tab.click(".invite .primary")
    tab.wait_for(".toast")

    notices = tab.run(NOTICES)
    found = re.search(r"copy by hand: (\S+)", notices[0])
    assert len(notices) == 1 and found, f"No one notice gives the link: {notices}"
    assert "copied" not in tab.run("document.body.innerText").lower(), "It's said to be copied."
    return found[1]


def check(tab, refuse):
    link = ask_for_link(tab, refuse)
    assert link.startswith(f"{tab.address}#line="), f"{link} isn't a link to this page."

    # Only someone with the very same line has nothing to dispute.
    arrive(tab, link)
    tab.wait_for(".dispute, .toast")
    reply = tab.run("document.querySelector('.dispute h1, .toast').innerText")
    assert reply == "Pat and you have nothing to dispute", f"The link gave: {reply}"

    # This comes last, since it leaves the tab's clock racing.
    ask_for_link(tab, refuse)
    skip_an_hour(tab)
    assert link in "".join(tab.run(NOTICES)), "The notice went before it was closed."
    tab.click(".toast [aria-label=Dismiss]")
    tab.wait_for("body:not(:has(.toast))")


def check_group(tab):
    """The longest link of all can be read to its end on a phone, and gives all twelve people."""
    names = [letter * 72 for letter in "ABCDEFGHIJKL"]
    codes = [bytes([100, 200, 100, 100, 50, 20 + 5 * i, 50, 50, 72]) + name.encode()
             for i, name in enumerate(names)]
    arrive(tab, tab.address + "".join(
        f"#line={base64.urlsafe_b64encode(code).decode()}" for code in codes))
    deny_permission(tab)
    tab.run("document.execCommand = () => false")
    tab.click("[aria-label='Seat You']")
    tab.click(f"[aria-label='Seat {names[-1]}']")
    tab.click(".send-group button")
    tab.wait_for(".address")
    link = tab.run("document.querySelector('.address').innerText")
    assert "copied" not in tab.run("document.body.innerText").lower(), "It's said to be copied."

    tab.send("Emulation.setDeviceMetricsOverride", width=390, height=660, deviceScaleFactor=1,
             mobile=False)
    is_whole = tab.run("""[...document.querySelectorAll('.address')].every(shown =>
      shown.getBoundingClientRect().right <= 390
        && shown.scrollWidth <= shown.clientWidth && shown.scrollHeight <= shown.clientHeight)""")
    assert is_whole, "The link is cut off."

    # It goes once it's no longer the link of those who are seated.
    tab.click(f"[aria-label='Seat {names[0]}']")
    tab.wait_for("body:not(:has(.address))")

    arrive(tab, link)
    tab.wait_for(".seats, .toast")
    seats = tab.run("[...document.querySelectorAll('.seats label')].map(seat => seat.innerText)")
    assert seats == names + ["You"], f"The link gave: {seats}"


for way in (deny_permission, remove_clipboard):
    with chromium.opened() as opened:
        check(opened, way)

with chromium.opened() as opened:
    check_group(opened)
