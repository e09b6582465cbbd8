#!/usr/bin/env python3
"""A tab that slept while the device was passed on wakes up with the next player's name and link.

It's a script because a page test can neither freeze a tab nor keep one in the back/forward cache.
"""
import chromium
from steps import NAME, give_name, open_finished

ANN = "#line=ZGTIZDIyKDIDQW5u"


def copy_link(tab):
    tab.run("navigator.clipboard.writeText = async text => { document.body.dataset.copied = text }")
    tab.click(".invite .primary")
    tab.wait_for("body[data-copied]")
    return tab.run("document.body.dataset.copied")


def leave(tab):
    tab.run("window.isOld = true")
    tab.send("Page.navigate", url=tab.address + "icon.svg")
    tab.wait_for("svg:root")


def go_back(tab):
    tab.run("history.back()")
    while True:
        try:
            if tab.run("location.pathname") == "/":
                break
        except ConnectionError:  # One document is giving way to the next.
            pass
    assert tab.run("window.isOld"), "The page was loaded again, so it never slept."
    tab.run("window.isOld = false")


def freeze(tab):
    tab.send("Page.setWebLifecycleState", state="frozen")


def thaw(tab):
    tab.send("Page.setWebLifecycleState", state="active")


def check(tab, put_to_sleep, wake):
    open_finished(tab, "color", tab.address + ANN)
    give_name(tab, "Pat")
    put_to_sleep(tab)
    first = tab.session

    tab.start()  # This opens a second tab, and drives that one.
    tab.click(".prize .primary")
    tab.click(".invite > div > button")
    tab.wait_for("dialog[open]")
    tab.run("[...document.querySelectorAll('dialog button')]"
            ".find(button => button.innerText == 'Pass it on').click()")
    tab.wait_for(".welcome")
    open_finished(tab, "size", tab.address + ANN)
    give_name(tab, "Sam")
    link = copy_link(tab)

    tab.session = first
    tab.send("Page.bringToFront")
    wake(tab)
    tab.wait_for("[aria-label=Friends] button:nth-of-type(2)")
    shown = tab.run(f"document.querySelector({NAME!r}).value")
    assert shown == "Sam", f"After {wake.__name__}, the field says {shown}."
    assert copy_link(tab) == link, f"After {wake.__name__}, the link isn't Sam's."


for ways in [(leave, go_back), (freeze, thaw)]:
    with chromium.opened() as opened:
        check(opened, *ways)
