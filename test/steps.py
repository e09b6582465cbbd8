"""Steps that the scripts beside this file share."""
import json

GAME = "localStorage['lemon-melon.game']"
NAME = "[aria-label='Your name']"


def open_game(tab, game, address):
    """Loads the page at an address, with this game saved. Any name and friends are kept."""
    tab.run(f"""{GAME} = {json.dumps(json.dumps({"game": game}))}
      history.replaceState(null, '', {json.dumps(address)})
      window.isOld = true""")
    tab.send("Page.reload")


def open_finished(tab, feature, address):
    """Opens the last screen, as someone who has gone by size or by color."""
    calls = []
    for turn in range(40):
        fruit = {"shape": 50, "size": turn * 37 % 101, "color": turn * 61 % 101, "rind": 50}
        question = {"fruit": fruit, "guess": "lemon" if turn >= 30 else None}
        calls.append({"question": question, "answer": "melon" if fruit[feature] > 40 else "lemon"})
    open_game(tab, {"seed": 1, "calls": calls, "waiting": None}, address)
    tab.wait_for(".ending")


def give_name(tab, name):
    tab.wait_for(NAME)
    tab.run(f"document.querySelector({NAME!r}).focus()")
    tab.send("Input.insertText", text=name)
