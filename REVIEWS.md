# Reviews

## 2027-01-09, after renaming was added

One small bug was found. No figure was wrong, and nothing that the page had saved was lost in ordinary use.

### What was tried

It was all in the built page, in Chromium, with real keys, clicks and taps.

- Four whole games (by size, all lemons, all melons and alternating), with reloads before and among the guesses.
- The ticket's first three cases, and 350 random steps in two tabs against a separate model: pasting, renaming, forgetting, Undo, seats and reloads. The names, the order, the seats, the group's and the pairs' counts and the group's link all agreed.
- Names that are taken, blank, invisible, markup, emoji, right to left or still being composed, and the widest ones on a phone 390 wide.
- Double clicks, double taps and a held Enter on Rename, Save and Forget. Full and damaged storage.
- A chat of 1 MB from the clipboard, 1,000 nameless friends, and links that were cut, changed or run into a word.

### Bug

1. **Two friends can be shown under the same name, with no number.**
   - **Input.** Paste `#line=ZGTIZDIyKDIDQW5u #line=ZMhkZDI3MjIA #line=yGRkZC0yMjIA`. Rename Somebody to `Ann Lee`, and Somebody 2 to `Ann  Lee`, with two spaces in the middle.
   - **Right answer.** The page tells them apart, as with "Ann Lee 2". README.md says "No two friends are called the same".
   - **What it did.** The list has "Ann Lee" twice, and the pairs have "Ann and Ann Lee" twice and "Ann Lee and Ann Lee". Links that were sent under those two names do the same, and then the seats and the crate's camps can't be told apart either. So do two Zoës, if one's ë is a single character and the other's is an e and an accent.

### For the owner to decide

Each of these was seen. They follow from the rules as they're written, but could hurt someone.

1. **Someone who sends their link again with a name takes two seats.** Paste the nameless `ZMhkZDI3MjIA`, rename them Bo, and paste `ZMhkZDI3MjICQm8`, which is that line sent as Bo. "Bo" and "Bo 2" are both seated, and are the closest pair at 0%. The same happens to you after passing the device on: if you copied your link with no name and then gave one, that link makes it "Pat and Somebody are waiting".
2. **A friend can be called "You".** Their crate is then headed "You and you would dispute…", and its sides are both labeled "You: lemon" and "You: melon", in one order or the other.
3. **Undo, after the friend's link has come again, goes half by the old and half by the new.** Sit Kim out, forget her, paste her link, rename her Kimberly, and press Undo. She's Kim again, so the newer name is lost, but she stays seated, though README.md says that Undo brings a friend back "in or out as they were".
4. **A changed letter in a link can give another line, without warning.** `ZGTIZDIyLDIDQW5u`, one letter off Ann's, is "1 new friend" called Ann, who stops at color 44 and not 40. A link for Annabelle that loses its last letter and is followed by `_` gives "Annabell" and a control character.
5. **Close lines are said to dispute 0%.** Two friends who stop at size 51 and 59 get "would dispute 0% of the stock" and only straw, though they part over about 7% of all fruit.
6. **Saved data that can't be read goes without a word.** With the ends cut off the saved game and friends, the page opens as if for a new player. It took an edit by hand to cause that.
