# When Lemon Becomes Melon

This is a web page that finds where you draw the line between a lemon and a melon. The grocer's fruit are turning from one into the other, in shape, size, color and rind, and you label forty of them. The page fits your line, tries to guess your last ten calls, and shows your most ambiguous fruit. Then you can swap links with a friend or a group, and open a crate of the fruit that you'd dispute.

There's no server. Your game and your friends stay in the browser, and a link holds just names and lines.

## Run it

It's written in Stet, whose pages are experimental and have been tried mostly in Chromium. You need Stet, and Node 22.15 or later.

1. Run `stet run --watch` in this folder, and open <http://127.0.0.1:8080>.
2. Press **Start sorting**. Press **Melon** whenever the scale reads over 500 g, and **Lemon** otherwise. Between rounds, press **Bring them out** and **Try me**.
3. After the fortieth call, press **Show my fruit**. The page shows your most ambiguous fruit, and says "You go by size".
4. Press **Compare with a friend**. Paste this link into "A friend’s link", and press **Compare**. It's from Ann, who goes by color.

       http://127.0.0.1:8080/#line=ZGTIZDIyKDIDQW5u

5. The crate opens under "Ann and you would dispute", with a share of about 45%. The fruit differ from game to game, so yours may be a few points off. One side has the small green fruit that are lemons to you and melons to Ann, and the other has the large yellow ones.

These commands check it and ship it. Some of the tests need Chromium.

    stet test           # runs the tests
    stet test --scripts # also drives the built page, which needs Python 3
    stet prove          # proves the claims
    stet release        # writes a site that works in any folder to site/dist

## What's proved, and what's only tested

What's proved holds for every input, provided that the page's runtime behaves as Stet's model says. What's tested has only been tried on examples. The proofs stop in three places:

- **The screens are only tested,** both in what they draw and in what they pass to the rules. The tests use the mouse, touch and the keyboard, two tabs at once, full or damaged storage, and a phone's screen, upright and sideways.
- **The fit isn't proved to find the right line,** only to be handed every call and to give back some line. In tests it agrees with a separately written fit at every turn, to about a point in each share and a level in position. It also finds the lines of simulated players, and guesses at least 80% of a wavering one's calls.
- **The proofs follow a game from its start.** One that's read back from storage is checked for its number of calls and for which of them have guesses, but not for guesses that someone has edited.

Each feature runs from level 0 to level 100. A fruit is 12 from a line if moving all four features 12 levels toward the line would put it there, and that measure is proved too. The *stock* is the 14,641 fruit whose levels are multiples of ten, which is only tested.

### Proved of your game

- **A guess is fixed before you answer.** Exactly the last ten fruit come with a guess, which is the side of the line fitted to all your earlier calls. Once it's sealed, the only move left in that game is to answer. That records the very same guess, and changes no earlier call. A call counts only for the turn and the fruit that it was made on. It's only tested that a reload keeps the guess, and that the markup never gives it away.
- **Guesses are counted exactly.** A hit is a guess that equals your answer, and hits and misses add up to the guesses that you've answered.
- **New fruit are near your line.** After the first eight, each is within a set reach of the line fitted so far, whatever was taken back. In the second round that reach is at most 20 and shrinks at every turn, and for the guesses it's 12. It's only tested that they differ from each other and fall on both sides, and that the guessed ones aren't right on the line.
- **Four repeats check consistency.** Each is exactly the fruit of a different turn, at least 11 turns back, and is listed with both of your calls. The count of those that you held to is only tested.
- **No line is marked wrong.** Either label is accepted for any fruit, without a crash or a hang, and if you give only one label, your line never gives the other. It's only tested that backward, alternating and one-label players all get their fruit, and that the counter, the results and the crates avoid a list of words that blame or single someone out.
- **Your line is hidden until the end,** so that it can't steer you. A game gives out no line before its fortieth call, and then the one that's fitted to all forty. It's only tested that the counter gives no hint of it.
- **Your fruit is the most ambiguous possible.** It's exactly on your line, and of such fruit it's the nearest to having 50 in every feature, to within two levels. The others that are shown, up to four, are less than a level off the line, and the calls that the line matches are counted exactly. It's only tested that there are any others, and that they look unlike each other.
- **The check that a line sets fruit apart is exact.** It passes just when some fruit is on each side. It's only tested that you're told what sways you just when it passes.
- **Start over and passing the device on clear a game only after a yes.** It's only tested that nothing else clears it, that the yes is just for the game that you were asked about, and that a tab can't replace, clear or take back a game that it hasn't shown.

### Proved of crates and links

- **A pair's crate holds real disputes.** Each side has up to six different fruit from the stock, which are lemons to one of you and melons to the other. Its count is exact, and it's empty only if that's 0. It's only tested that both of you see the same crate, and that only the very same line has "nothing to dispute".
- **A group's crate holds its most even disputes.** Its figure counts exactly the fruit that one line calls a lemon and another a melon, and a line that runs through a fruit is in neither camp. The crate has six different fruit whose smaller camp is the largest, or all of them if there are fewer. The check for "nothing to dispute" passes just when all the lines are the same. Which six are picked is only tested.
- **A group sees the same on every device.** The same lines, in any order and under any names, give the same figure and the same fruit in the same order. Every pair is listed with the count of their own crate. The closest and furthest are named by exact count, with all ties, unless every pair ties. It's only tested that the page passes just the seated lines, and puts the right names to them.
- **A link gives just what was sent.** A code reads back as the same name and line, alone or followed by `_` or `-` and then anything. Nobody is read from a text unless it begins with exactly their code or their group's, and no text crashes or hangs the search for links. It's only tested that codes are found among other words or in the address, and that one person's cut link is refused.
- **A group's link gives everyone or nobody.** It reads back as exactly those who were sent, in order, unless a letter or a digit is stuck to it. If it stops short anywhere, it gives nobody. It's only tested that a cut one gives nobody with marks stuck to it too.

### Proved of friends

These are the proved parts of the rules for [seats](#seats) and [names](#names). The rest of those rules are only tested.

- **At most twelve are seated** once the list of friends has been read, whatever was saved. Seating someone never makes thirteen, and is refused only if the seats are full.
- **An arrival upsets nobody.** Adding a friend, or a whole paste of them, puts each in the list, and changes no name, number or seat of anyone who was there. A newcomer takes a seat only if one is free.
- **Numbering tells friends apart.** It leaves no two whose names count as the same, and none with a name that's always taken. It changes only numbers, and only where a name was taken. It's only tested which names count as the same, blank or always taken, that the number is the first that's free, and that every friend is put through the numbering.
- **Renaming changes only a name.** That one friend gets what was typed, once it's tidied, with a number only if it's taken, and friends who were told apart still are. Everyone keeps their place, their line, their seat and the name that they sent. Saving what they're called already changes nothing.

## The other rules

These are only tested, apart from what's named above.

### Sorting and results

- To make a call, pick a crate, swipe the fruit, or press ← and → (or L and M). Backspace takes back a slip, until the thirtieth call. No call is taken for 0.3 seconds after another, so that a double click can't label a fruit unseen.
- Eight fruit show the range, and the next 22 close in on your line. The ten guesses stay further off than the last of those, where any guess would be a coin toss.
- A line is a flat boundary through the four features, fitted by logistic regression. A bent rule, such as "only if it's both big and green", gets the nearest flat one. If you gave both labels, you're told how many of your calls it matches.
- If you give everything one label, or the fitted line would miss the range, your line runs along the very end of the range. It then sets no fruit apart, so you aren't told what sways you, or that a touch would tip your fruit either way.
- On a map, a finger or a pen moves the fruit by a tap, or once it has gone further sideways than up or down. If the browser takes a touch on the map or a slider, for a scroll or an incoming call, the fruit is left as it was.
- The page is always light, so that friends judge color against the same ground.

### Links

- **Your name** is the one that was last typed for this player, in every tab, also after Back or after being frozen. Only typing changes it, or passing the device on, which clears it.
- **Passing the device on** keeps your name and line as a friend's, even when storage is full.
- **Copying** gives your name and line, or for a group those of everyone seated. A tab that has missed a change catches up first, and copies nothing if the game has been put away. If the browser won't copy, the whole link is shown, and your own stays until you close it.
- **Pasting** takes every whole link in order, and each person once. A group's link works as its people's own links would. You're told how many friends are new and how many links were cut short, and only `#line=` without a whole code counts as cut, not a word such as "deadline=". One friend opens your crate with them, and several open Everyone.
- **Your own link is skipped,** under any name that you've copied it with. After you start over, the link to your earlier line isn't your own, so you can compare with it.
- **Until you've finished sorting,** you're told only who's waiting. The first screen names all of your friends, seated or not.

### Seats

Three made-up regulars will argue with you at any time. With two friends or more, Everyone seats a group around one crate, where no majority wins. Each fruit shows each seated person once, where their line puts them, and each pair opens the crate and the map that those two would see.

- There are twelve seats, and you start in one. Anyone can be sat out or back in, but the regulars never sit.
- A new friend takes a free seat or else sits out, however they arrive, and one whose link comes again stays in or out. So if a new player opens a link of twelve, the last in it sits out. Of friends who were saved before there were seats, the eleven most recent have one.
- When the device is passed on, the next player is seated before the last one arrives as a friend. If twelve friends are seated, nobody is moved, and both sit out.
- A forgotten friend leaves their seat, and a double click forgets only one. Undo brings them back in or out as they were, or out if the seats have filled. If their link has come again meanwhile, it leaves them as they are now.
- The crate's first fruit is the one that people are surest of, where someone who's near their line counts most. The rest are as unlike each other as they can be, and come from the surest quarter while that lasts.

### Names

- **No two friends are called the same.** The second to have a name gets the first number that's free, as in "Ann 2", whether it came by link, by passing the device on, by Rename or by Undo, or was already saved. Each keeps their number, whoever else comes or goes. A saved friend never takes a number that another has, so of a saved "You" and "You 2", the first becomes "You 3".
- **Some names are always taken:** "You" in any capitals, "Everyone" and the regulars' names. The name in "Your name" isn't taken, since the page always calls you "You".
- **Names count as the same** if they differ only in the number or kind of spaces, in characters that don't show (such as U+200B), or in whether an accent is a character of its own. Capitals, a missing accent or a missing space tell them apart, so "AnnLee" differs from "Ann Lee". A name in which nothing shows counts as blank.
- **Rename** is beside Forget, on a friend's crate and not on a regular's. Its dialog starts with what they're called now, selected, and takes the same names as "Your name", without spaces at the ends. Enter or Save keeps what you typed, Escape or Cancel changes nothing, and a blank goes back to the name that they sent.
- **Your name for a friend stays in this browser.** Every screen uses it, after a reload, Start over or passing the device on too. Forgetting them forgets it, and Undo brings it back, even if their link has come again. Links have the name exactly as it was sent, with no number, so their own link still adds nobody.

## Limits

- **The stock's levels go in tens.** For two friends who go by the same one feature, the share in dispute can be five points off the share of all fruit, and the crate can be empty though the map shows a thin purple strip.
- **Forty calls can't settle a small share.** So under 10% a feature "hardly matters", from 10% to 19% it "may say melon, or it may be chance", and only from 20% it "says melon". That's a simple rule, and not a test of your calls. A feature that does sway you a little gets the same doubt, and chance can still pass 20%, above all if your calls waver. Of 3,000 simulated players who kept to one feature, with a limit from 20 to 80, none had another above 18%.
- **Some names look alike and still get no number.** A Latin and a Cyrillic "A" count as different, and so do "l" and "I", and a name that's written backward behind a mark that turns it around. Rename tells such friends apart. In the other direction, two emoji that differ only by a hidden character count as the same.
- **A player can cheat themselves.** The compiler keeps screens from reading a sealed guess, but you can read or edit it in the browser's storage. And if the browser can't save, which the page tells you, a reload goes back to a fruit whose guess you've seen. No score goes in a link.
- **A saved game or list of friends that can't be read is dropped,** without asking.
- **A link with a letter or a digit stuck to its end is refused** as cut short. One that's followed by a space, `_`, `-` or any other mark is taken.
- **A link has no checksum.** So one with a changed letter may be taken, and give another line or name. If one person's loses just the end of its name, and what's stuck to it happens to fill the gap, it gives the same line under a name that ends differently. A group's link ends in a letter, so marks alone can't make it whole.
- **Your own link is known only by its name and line.** The page remembers the names that you've copied it with, but not those from before there were groups, or from another browser. Under a name that it doesn't know, your link is a friend with your very line.

Speed was measured by hand, in Chromium. Changing one of twelve seats took about 40 ms, pasting 1,000 different people's links took under half a second, and renaming one of those took about 50 ms.

## The code

It's all in site/src, where each file's tests and styles are next to it.

- **The rules** are in `fruit`, `line`, `fit`, `schedule`, `specimens`, `game`, `tally`, `portrait`, `crate`, `group`, `pairs`, `link`, `group_code`, `names`, `friend`, `person` and `book`. `sketch` and `slice` are geometry.
- **The state** is in four files. `sorting` has the game, `saved_book` has the names, lines and seats, `on_show` has the open tab and crate, and `news` has what came of the latest links. `keys`, `fresh_start`, `sending` and `receiving` act on them.
- **The screens** are `welcome`, `counter` and `ending`, and `app` chooses among them. The other files are their parts.
- **The tests** share their steps in `game_steps`, `compare_steps` and `screen_steps`, and their people in `players` and `cast`. The scripts in test/ drive the built page in Chromium, and share theirs in steps.py.

It uses Stet's look, icons, tabs, dialog, toasts, shortcuts and gestures, and extra/data_table for a group's pairs. It leaves extra/undo, since taking back is a proved rule of the game and has to stop at the first guess; extra/zoomable, since a press on the map picks a fruit and there's nothing to zoom into; and the combobox's MultiSelect, since the seats are a few checkboxes that should all stay in view.
