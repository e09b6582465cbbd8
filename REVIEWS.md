# Reviews

## 2027-01-09, after renaming was added

One small bug was found. No figure was wrong, and nothing that the page had saved was lost in ordinary use.

### What was tried

It was all in the built page, in Chromium, with real keys, clicks and taps.

- Four whole games (by size, all lemons, all melons and alternating), with reloads before and among the guesses.
- The ticket's first three cases, and 350 random steps in two tabs against a separate model: pasting, renaming, forgetting, Undo, seats and reloads. The names, the order, the seats, the group's and the pairs' counts and the group's link all agreed.
- Names that are taken, blank, invisible, markup, emoji, right to left or still being composed, and the widest ones on a phone 390 wide.
- Double clicks, double taps and a held Enter on Rename, Save and Forget. Full and damaged storage.
- A chat of 1 MB from the clipboard, 1,000 nameless friends, and links that were cut, changed or run into a word.

### Bug

1. **Two friends can be shown under the same name, with no number.**
   - **Input.** Paste `#line=ZGTIZDIyKDIDQW5u #line=ZMhkZDI3MjIA #line=yGRkZC0yMjIA`. Rename Somebody to `Ann Lee`, and Somebody 2 to `Ann  Lee`, with two spaces in the middle.
   - **Right answer.** The page tells them apart, as with "Ann Lee 2". README.md says "No two friends are called the same".
   - **What it did.** The list has "Ann Lee" twice, and the pairs have "Ann and Ann Lee" twice and "Ann Lee and Ann Lee". Links that were sent under those two names do the same, and then the seats and the crate's camps can't be told apart either. So do two Zoës, if one's ë is a single character and the other's is an e and an accent.

### For the owner to decide

Each of these was seen. They follow from the rules as they're written, but could hurt someone.

1. **Someone who sends their link again with a name takes two seats.** Paste the nameless `ZMhkZDI3MjIA`, rename them Bo, and paste `ZMhkZDI3MjICQm8`, which is that line sent as Bo. "Bo" and "Bo 2" are both seated, and are the closest pair at 0%. The same happens to you after passing the device on: if you copied your link with no name and then gave one, that link makes it "Pat and Somebody are waiting".
2. **A friend can be called "You".** Their crate is then headed "You and you would dispute…", and its sides are both labeled "You: lemon" and "You: melon", in one order or the other.
3. **Undo, after the friend's link has come again, goes half by the old and half by the new.** Sit Kim out, forget her, paste her link, rename her Kimberly, and press Undo. She's Kim again, so the newer name is lost, but she stays seated, though README.md says that Undo brings a friend back "in or out as they were".
4. **A changed letter in a link can give another line, without warning.** `ZGTIZDIyLDIDQW5u`, one letter off Ann's, is "1 new friend" called Ann, who stops at color 44 and not 40. A link for Annabelle that loses its last letter and is followed by `_` gives "Annabell" and a control character.
5. **Close lines are said to dispute 0%.** Two friends who stop at size 51 and 59 get "would dispute 0% of the stock" and only straw, though they part over about 7% of all fruit.
6. **Saved data that can't be read goes without a word.** With the ends cut off the saved game and friends, the page opens as if for a new player. It took an edit by hand to cause that.

## 2027-01-09, a second look

The first review was mostly of friends and renaming. This one is of the game, the fit, the map, the address and the player's own name. Three small bugs were found, of which the first two take a second tab. No count was wrong, and no line or call was lost.

### What was tried

- 3,060 simulated games, by players who go by one feature, with limits from 2 to 98, forward and backward, and with one slip or none. Each had 36 different fruit, and everyone who gave both labels got a heading that names the right feature.

The rest was in the released page, in Chromium.

- 275 presses on the map, for eleven random friends and changing axes, against a separate model. The fruit, both verdicts and the color under the pointer all agreed. The 66 pairs of a group of twelve were sorted, and one was opened.
- Swipes, pinches and drags off the fruit. Held keys, Caps Lock and modifiers. Double taps on Start sorting and Try me, a double Enter on Start over and Pass this device, and taking back every call.
- Links in subfolders, with queries and with escapes. Back and Forward, a frozen tab, plain HTTP and blocked storage.
- Widths from 320 to 1,080 at three heights, dark mode and forced colors.

### Bugs

1. **The next player's line can be sent and saved under the last player's name.**
   - **Input.** Finish a game, open Compare with a friend, give the name Pat and paste `#line=ZGTIZDIyKDIDQW5u`. Go to another page in that tab. In a second tab, pass the device on, finish a game and give the name Sam. In the first tab, press Back, and then Copy my link. It's the same if the first tab is frozen meanwhile, as a phone may do to one in the background.
   - **Right answer.** The field and the link say Sam. The tab has caught up with Sam's game, and heads the crate "Pat and you would dispute…".
   - **What it did.** "Your name" still says Pat. The link has Sam's line under Pat's name, and the saved name changes from Sam to Pat. The group's link then tells a new player "Ann, Pat and Pat 2 are waiting."
2. **Copying your link in one tab erases the name that you gave in another.**
   - **Input.** Finish a game, and open Compare with a friend. Open a friend's link in a second tab, as a chat would, and give the name Pat there. In the first tab, where the field is still blank, press Copy my link. In the second, where it still says Pat, pass the device on.
   - **Right answer.** Pat is waiting. That's the only name that was typed, nobody cleared it, and it's on show beside the button.
   - **What it did.** The copied link has no name, the saved name is erased, and the first screen lists Pat as "Somebody". A test asks that a link has the name on show, so that part is meant. Losing the name, and passing on under another than the one on show, can hardly be.
3. **Scrolling past the map on a phone changes the fruit.**
   - **Input.** On a phone 390 wide, finish a game. Scroll the results with a finger that starts on the map, which takes up nearly the whole width, and moves straight up.
   - **Right answer.** The page scrolls, and the fruit stays as it was. A scroll that starts on the counter's fruit labels nothing.
   - **What it did.** The page scrolls, and the fruit also jumps to where the finger began. Color went from 44 to 80, rind from 50 to 35, and "You: on the line" became "You: melon". Put it back restores the first fruit, but not one that you'd set by hand.

### For the owner to decide

1. **A steady player can be told that an unused feature sways them.** Of 600 simulated players who go by one feature alone, with a limit from 20 to 80 and no slip, 94 had another feature at 10% or more, and up to 18%. The page gives that a direction. Of six real games by "size over 50", two said "green says melon" and two "yellow says melon". It does add "These are estimates."
2. **Half of those players are told that they're "subtler than it can draw".** In 298 of the 600, the fitted line misses a call or more, though their rule is a flat line that matches all forty.
3. **Calls made by tossing a coin get a firm heading.** Four such games gave "You go by shape" and the like, with 26 or 27 of 40 calls matched. Only that count hints that there's no line.
4. **With the seats full, new friends are left out of the figure without a notice.** With twelve seated, pasting two more links says "2 new friends" and opens Everyone, with the same share as before. Only their unticked boxes show that they aren't in it.
5. **A nameless friend with your line is turned away as you.** Everyone who calls all forty lemons has the code `fX19fWRkZGQA`. If you've ever copied that with no name, a friend's gets "That's your own link", even once you have a name.
6. **The pairs lose their sorting.** Sort them by In dispute, open one and press Back to everyone, and all 66 are in their first order again.
