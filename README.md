# When Lemon Becomes Melon

The grocer's lemons are turning into melons, in shape, size, color and rind. You label forty of them, and the page works out where you draw the line.

1. **Sort.** Pick a crate, swipe the fruit, or press ← and → (or L and M). Backspace takes back a slip. Eight fruit show the range, and the next 22 close in on your line.
2. **Be guessed.** For each of the last ten, the grocer seals a guess before you see the fruit.
3. **Meet your most ambiguous fruit,** with what sways you and a map of your line.
4. **Start an argument.** Send your link, paste a friend's or pass them the device, and open the crate of fruit that you'd dispute. Three made-up regulars will argue in the meantime.

There's no server. Your game and your friends' lines stay in the browser, and a link holds just a name and a line. The page is always light, so that friends judge color against the same ground.

It's written in Stet, whose pages are experimental and have been tried mostly in Chromium. It needs Node 22.15 or later to build, and some tests need Chromium.

    stet run --watch    # serves it at http://127.0.0.1:8080
    stet test           # runs the tests
    stet prove          # proves the claims
    stet release        # writes a site that works in any folder to site/dist

## Its rules

The proofs are about the rules' code, for calls that return. They share its formula for how far a fruit is from a line, which is only tested, and so is all that the screens draw.

| Rule | Proved | Only tested |
|-|-|-|
| **A guess is fixed before you answer.** | Exactly the last ten fruit come with a guess, which is the side of the line fitted to your earlier calls. Answering records that very guess, and changes no earlier call. Once a guess is sealed, nothing can be taken back. | The screen doesn't show a sealed guess, and a reload keeps it. It's in the browser's storage, so you could peek. |
| **Guesses are counted exactly.** | A hit is a guess that equals your answer. Hits and misses add up to the guesses that you've answered. | The envelopes and the totals on the screen. |
| **New specimens are near your estimated line.** | After the first eight, for which there's no estimate yet, each new fruit is within a set reach of the line fitted so far. On features that run from 0 to 100, that's at most 20, and it shrinks at every turn of the second round. | That the fit is any good: it finds the lines of simulated players, and guesses at least 80% of a wavering one's calls. That new fruit differ from each other, and fall on both sides. |
| **A few repeats check consistency.** | Each turn that the schedule marks as a repeat shows exactly the earlier fruit. | That there are four, and how your two calls are paired and counted. |
| **No line is marked wrong.** | Either label is accepted for any fruit. | A backward line is fitted like any other. Backward, alternating and one-label players all get their fruit, with no word of blame. |
| **Your fruit is the most ambiguous possible.** | It's exactly on your estimated line, so no fruit is closer. | That it's near a simulated player's true line. |
| **The crate holds real disputes.** | One line calls each of its fruit a lemon, and the other a melon. Each side's count is exact for the stock that it's given, and a side is empty only if that's 0. A link's code reads back as the same name and line. | The stock is the 14,641 fruit whose levels are multiples of ten. Both friends see the same crate. A link that's cut short is refused. |

Page tests also read back the figures, the pictures and the map, and try double clicks, held keys, an interrupted swipe, two tabs, full or damaged storage, and a phone's screen.

## Choices that the brief left open

- A line is a flat boundary through the four features, fitted by logistic regression. Someone whose rule is bent, such as "only if it's both big and green", gets the nearest flat one, and is told how many of their calls it matches.
- Many fruit lie exactly on a line. Yours is the one that's about nearest to half turned in every feature, and up to four of the others are shown too.
- The guesses are within 12 of the line, and not as close as the last doubtful cases, where any guess would be a coin toss.
- If you give everything one label, your line runs along the very end of the range.
- Your line is hidden until the end, so that it can't steer you. No call is taken for 0.3 seconds after another, so that a double click can't label a fruit unseen.

## The code

It's all in site/src, where each file's tests and styles are next to it.

- **Rules:** `fruit`, `line`, `fit`, `schedule`, `specimens`, `game`, `tally`, `portrait`, `crate` and `link`. `sketch` and `slice` are geometry.
- **State:** `sorting` has the game, and `friends` has the names and lines. `keys` and `fresh_start` act on them.
- **Screens:** `app` chooses among `welcome`, `counter` and `ending`. The rest are their parts.

It uses Stet's look, icons, tabs, dialog, toasts, shortcuts and gestures. It leaves extra/undo, since taking back is a proved rule of the game and has to stop at the first guess; extra/zoomable, since a press on the map picks a fruit and there's nothing to zoom into; and extra/data_table, since its lists are rows of pictures and not tables.
