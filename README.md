# When Lemon Becomes Melon

The grocer's lemons are turning into melons, in shape, size, color and rind. You label forty of them, and the page works out where you draw the line.

1. **Sort.** Pick a crate, swipe the fruit, or press ← and → (or L and M). Backspace takes back a slip, until the thirtieth call. Eight fruit show the range, and the next 22 close in on your line.
2. **Be guessed.** For each of the last ten, the grocer seals a guess before you see the fruit.
3. **Meet your most ambiguous fruit,** with what sways you and a map of your line.
4. **Start an argument.** Send your link, paste a friend's or pass them the device, and open the crate of fruit that you'd dispute. Three made-up regulars will argue in the meantime.
5. **Seat a group.** With two friends or more, Everyone seats up to twelve around one crate, shows every pair's share, and has one link for them all.

There's no server. Your game and your friends' lines stay in the browser, and a link holds just names and lines. The page is always light, so that friends judge color against the same ground.

It's written in Stet, whose pages are experimental and have been tried mostly in Chromium. It needs Node 22.15 or later to build, and some tests need Chromium.

    stet run --watch    # serves it at http://127.0.0.1:8080
    stet test           # runs the tests
    stet test --scripts # also drives the built page, which needs Python 3
    stet prove          # proves the claims
    stet release        # writes a site that works in any folder to site/dist

## Your name

Every tab shows the name that was last typed for this player, also after Back or after being frozen. Your link, the group's link and passing the device on all use that name. Only typing changes it, or passing the device on, which clears it. If a tab has missed a change, copying a link brings it up to date first, and copies nothing if the game has been put away.

## Groups

- **Seats.** There are twelve, and you start in one. A new friend takes a free seat or else sits out, however they arrive. Of friends who were saved before there were seats, the eleven most recent have one. So if a new player opens a link of twelve, the last in it sits out. Anyone can be sat out or back in, and a forgotten friend leaves their seat. The regulars never sit.
- **The figure** counts the fruit that one seated line calls a lemon and another a melon. Someone whose line runs through a fruit is in neither camp.
- **The crate** has six of the disputed fruit whose smaller camp is largest, or all of them if there are fewer. No majority wins.
- **Every pair** has its share, and opens its own crate and map. The closest and furthest are named by exact count, with all ties, unless every pair ties.
- **Pasting** takes every whole link in order, and each person once, and says how many friends are new and how many links were cut short. It skips your own link, under any name that you've copied it with. Several friends open Everyone, and one opens your crate with them.
- **The group's link** has the names and lines of those seated, and works as their own links would. If it's cut short, it adds nobody. Someone who's still sorting is told only who's waiting.

## Renaming a friend

- **Rename** is beside Forget, on a friend's crate, and not on a regular's. Its field starts with what they're called now, and takes the same names as "Your name", without spaces at the ends. Enter or Save keeps what you typed, and Escape or Cancel changes nothing. Saving it blank goes back to the name that they sent.
- **The page calls them that everywhere,** after a reload, Start over or passing the device on too. They keep their place in the list, and stay in or out of their seat.
- **The name stays in this browser.** The group's link has the name that they sent, and their own link still adds nobody. Forgetting them forgets the name, and Undo brings it back.
- **No two friends are called the same.** If what you typed is taken, the one that you're renaming gets the first number that's free, as in "Ann 2", and the other is left alone. That goes for a return to the name that they sent, too.

## Names that count as the same

- **Names are the same if they differ only** in the number or kind of spaces, in characters that don't show (such as U+200B), or in whether an accent is a character of its own. Capitals, a missing accent or having no space at all, as in "AnnLee", still tell them apart. A name in which nothing shows counts as blank.
- **"You", in any capitals, "Everyone" and the three regulars' names are always taken,** by that comparison. So a friend who has one is "You 2" or "The painter 2". The name in "Your name" isn't taken, since the page always calls you "You".
- **The second to have a name gets the first number that's free,** whether it came by link, by Rename or by passing the device on, or was already saved. A saved friend never takes a number that another has, so of a saved "You" and "You 2", the first becomes "You 3". A link still has the name exactly as it was sent.

## Limits

- **The stock's levels go in tens.** For two friends who go by the same one feature, the share in dispute can be five points off the share of all fruit, and the crate can be empty though the map shows a thin purple strip.
- **Forty calls can't settle a small share.** So under 10% a feature "hardly matters", from 10% to 19% it "may say melon, or it may be chance", and only from 20% it "says melon". That's a simple rule, and not a test of your calls. A feature that does sway you a little gets the same doubt, and chance can still pass 20%, above all if your calls waver. Of 3,000 simulated players who kept to one feature, with a limit from 20 to 80, none had another above 18%.
- **Some names look alike and still get no number.** Letters of two alphabets, such as a Latin and a Cyrillic "A", count as different, and so do "l" and "I", and a name that's written backward behind a mark that turns it around. Rename tells such friends apart. In the other direction, two emoji that differ only by a hidden character count as the same.
- **A player can cheat themselves.** They can read or edit the guesses in the browser's storage. And if the browser can't save, which the page tells them, a reload goes back to a fruit whose guess they've seen. No score goes in a link.
- **A link with a letter or a digit stuck to its end is refused** as cut short. One that's followed by `_`, `-` or any other mark is taken.
- **A link has no checksum.** So one with a changed letter may be taken, and give another line or name. If one person's loses just the end of its name, and what's stuck to it happens to fill the gap, it's a whole link for a name that ends differently. In that case the line is still the one that was sent. A group's link ends in a letter, so marks alone can't make it whole.
- **Your own link is known only by its name and line.** The page remembers the names that you've copied it with, but not those from before there were groups, or from another browser. Under a name that it doesn't know, your link is a friend with your very line.

## Its rules

The proofs are about the rules' code, and take for granted that the page's runtime behaves as Stet's model says. They stop in three places:

- **The screens.** What they draw, and what they pass to the rules, is only tested.
- **The regression.** This is what fits your line. It's proved to be handed every call and to give back a line, but not to give the right one. Tests compare it with a separately written fit at every turn, and the two agree to about a point in each share and a level in position.
- **Saved games.** The proofs follow a game from its start. When one is read back, it's checked at run time for its number of calls and for which of them have guesses, but not for guesses that someone has edited. A saved game or list of friends that can't be read is dropped, without asking.

Each feature runs from level 0 to level 100. A fruit is 12 from the line if moving all four of its features 12 levels toward the line would put it there. That measure is proved too.

| Rule | Proved | Only tested |
|-|-|-|
| **A guess is fixed before you answer.** | Exactly the last ten of forty fruit come with a guess, which is the side of the line fitted to all your earlier calls. Answering records that very guess, and changes no earlier call. Once a guess is sealed, the only move left in that game is to answer it. A call counts only for the turn and the fruit that it was made on. | The page's whole markup is the same whichever guess is sealed, but for the waiting fruit and its weight. It's compared after every change: as the page loads, partway through a swipe, and while a fruit flies to its crate and lands. A reload keeps the guess, if the browser could save it. The compiler keeps screens from reading its field, but it's in the browser's storage, so you could peek. |
| **Guesses are counted exactly.** | A hit is a guess that equals your answer. Hits and misses add up to the guesses that you've answered. | The envelopes and the totals on the screen. |
| **New specimens are near your estimated line.** | After the first eight, for which there's no estimate yet, each new fruit is within a set reach of the line fitted so far, whatever was taken back. In the second round that's at most 20, and it shrinks at every turn. For the guesses it's 12. | That the fit is any good: it finds the lines of simulated players, and guesses at least 80% of a wavering one's calls. That new fruit differ from each other and fall on both sides, and that the guessed ones aren't right on the line. |
| **A few repeats check consistency.** | There are four, and each shows exactly the fruit of a different earlier turn, at least 11 turns back. Each is listed with your two calls on it. | The count of those that you held to. |
| **No line is marked wrong.** | Either label is accepted for any fruit, and recording it never crashes or hangs. If you give only one label, your line never gives the other. | A backward line is fitted like any other. Backward, alternating and one-label players all get their fruit. The counter, the results and the crate have none of seven words of blame. |
| **Your line is hidden until the end.** | A game gives out no line until its fortieth call, and then the one that's fitted to all forty. | Apart from the two heaps, the counter is the same for a player whose line runs backward. |
| **Your fruit is the most ambiguous possible.** | It's exactly on your estimated line, so no fruit is closer. Of those on the line, it's the nearest to having 50 in every feature, to within two levels. The others that are shown are less than a level off the line. The calls that the line matches are counted exactly. A line is said to run along the end of the range just when one of its sides has no fruit. | That it's near a simulated player's true line, that there are any others, and that they look unlike each other. The caption says that a touch tips it either way only if one does. |
| **You're told what sways you only if your line sets fruit apart.** | The check for that is exact: it passes just when some fruit is on each side of the line. | That the heading, the shares and "says melon" show just when it passes, and that anyone who gave both labels is told how many calls their line matches. The words for shares of 9%, 10%, 19% and 20%, and that simulated players who go by one feature are told for sure of no other. |
| **The crate holds real disputes.** | One line calls each of its fruit a lemon, and the other a melon. A side has up to six of the stock, and none twice. Each side's count is exact for the stock that it's given, and a side is empty only if that's 0. | The stock is the 14,641 fruit whose levels are multiples of ten. Both friends see the same crate. Only someone with your very line has "nothing to dispute". |
| **A link gives just what was sent.** | A link's code reads back as the same name and line, alone or with `_` or `-` and then anything at all after it. A name and line are read only from text that begins with exactly their code, or their group's. No pasted text crashes or hangs the search for links. | Finding where each code begins, among other words or in the address, and reading one that's followed by a space or another mark. That each person is taken once and in order, that your own link is skipped, and the counts of new friends and cut links. A link, or a device that's passed on, carries your own line. If the browser won't copy your link, a notice shows all of it until you close it. A link that's cut short is refused, and sticking `_` or `-` to it never gives another line. |
| **A group's crate holds its most even disputes.** | The count is exact for the stock that it's given. Each fruit is from that stock, is a lemon to one line and a melon to another, and has a smaller camp as large as any there. There are six different ones, or else every such fruit. The check for "nothing to dispute" passes just when all the lines are the same. | That the fruit are ones that people are sure of, and look unlike each other. Each shows each seated person once, where their line puts them. Nobody is called wrong or the odd one out. |
| **A group sees the same on every device.** | The same lines give the same count and the same fruit in the same order, whatever order they come in. Those rules aren't given any names. Every pair is listed, with the count that the two sides of their own crate add up to. The closest and furthest are just those with the least and the most, and there are none just when all tie. | That the page passes exactly the seated lines, and puts the right names to each pair. A pair opens the fruit that those two would see. |
| **A group's link gives everyone or nobody.** | Its code reads back as exactly the names and lines that were sent, in order, unless a letter or a digit is stuck to it. One that stops short of its end, anywhere, gives nobody. A group is read only from text that begins with exactly its code. | That it holds just those who are seated, and is shown whole if the browser won't copy it. A cut one gives nobody with marks stuck to it either. Someone who's still sorting sees only names. |
| **There are twelve seats.** | A book of friends that's been read has at most twelve people seated, whatever was saved. Adding a new friend takes a seat only if one is free, and changes nobody else's seat or number. A known friend keeps theirs. Seating someone never makes thirteen, and is refused only if the seats are full. | Who ends up seated, against a plain model, and for friends who were saved before there were seats. Reloads, two tabs, forgetting, Undo and passing the device on. |
| **Friends aren't mixed up.** | Numbering a list of friends leaves no two whose names count as the same, and none with a name that's always taken. It changes only numbers, and only for someone whose name is always taken or is an earlier friend's. Renaming one of them keeps them apart. | Which names count as the same or as blank, and which are always taken, on drawn disguises of plain names and on every name that the list and the seats show. That the number is the first that's free. That saved and newly arrived friends are put through that numbering. Each keeps their number, whoever else comes or goes, and is called by it everywhere. A double click forgets only one. |
| **Renaming changes only a name.** | It changes just what that one friend is called. Everyone keeps their place, their line, their seat and the name that they sent, so the same lines and sent names are seated, in the same order. The friend gets the name that was typed, once it's tidied, or the one that they sent if that's blank, with a number only if that name is taken. Saving what they're called already changes nothing. | That tidying drops just the spaces at the ends, and that the field takes what "Your name" does. That the figures, the crates and the group's link are the same afterward, and that every screen has the new name. Escape, Cancel, reloads, two tabs, pasting their link again, forgetting, Undo, Start over and passing the device on. |
| **Your line goes only under your name.** | Nothing. | After any run of typing, copying, pasting, reloading, starting over and passing on in two tabs, both show, send and save the name that was last typed. So does a tab that was frozen, is reached by Back, or has missed a change. |
| **A game is cleared only if you say so.** | Start over and passing the device on clear it only after a yes in a dialog. | That nothing else clears it, and that a yes clears only the game that you were asked about. A tab that's out of date can't replace, clear or take back a game that it hasn't shown. Passing the device on keeps your line, even when storage is full. |

Page tests also read back the figures, the pictures and the map, and try double clicks, held keys, interrupted swipes, taps, drags and scrolls on each map, two tabs, full or damaged storage, the keyboard, and a phone's screen, upright and sideways. Speed was measured by hand, in Chromium: changing one of twelve seats took about 40 ms, pasting 1,000 different people's links took about half a second, and renaming one of those took about 50 ms.

## Choices that the brief left open

- A line is a flat boundary through the four features, fitted by logistic regression. Someone whose rule is bent, such as "only if it's both big and green", gets the nearest flat one, and is told how many of their calls it matches.
- Many fruit lie exactly on a line. Yours is the one that's about nearest to half turned in every feature, and up to four more that are within a level of the line are shown too.
- The guesses are within 12 of the line, and not as close as the last doubtful cases, where any guess would be a coin toss.
- If you give everything one label, your line runs along the very end of the range. So does a fitted line that would miss the range altogether. Such a line sets no fruit apart, so you aren't told what sways you. If you gave both labels, you're still told how many of your calls it matches.
- On a map, a finger or a pen moves the fruit by a tap, or once it has gone further sideways than up or down. If the browser takes the touch, for a scroll or an incoming call, the fruit is left as it was. That goes for the sliders beside it too.
- Your line is hidden until the end, so that it can't steer you. No call is taken for 0.3 seconds after another, so that a double click can't label a fruit unseen.
- In a group's crate, the first fruit is the one that people are surest of, where someone who's near their line counts most. The rest are as unlike each other as they can be, and come from the surest quarter while that lasts.
- When the device is passed on, the next player is seated first, and the last one then takes a seat if there's another. If twelve friends are seated, nobody is moved, and both sit out.
- Undo brings a forgotten friend back in or out as they were, or out if the seats have filled. If their link has come again meanwhile, it leaves them in or out as they are now. Either way it brings back your name for them, with a number if another friend has taken it.
- Renaming is in a dialog, with the old name selected so that typing replaces it.
- After you start over, a link to your earlier line isn't your own, so you can compare with it.
- Only `#line=` without a whole code counts as a link that's cut short, and not a word such as "deadline=".
- The first screen names all of your friends as waiting, seated or not.

## The code

It's all in site/src, where each file's tests and styles are next to it. The scripts in test/ drive the built page in Chromium.

- **Rules:** `fruit`, `line`, `fit`, `schedule`, `specimens`, `game`, `tally`, `portrait`, `crate`, `group`, `pairs`, `link`, `group_code`, `names`, `friend` and `book`. `sketch` and `slice` are geometry.
- **State:** `sorting` has the game, and `friends` has the names, lines and seats. `keys` and `fresh_start` act on them.
- **Screens:** `app` chooses among `welcome`, `counter` and `ending`. The rest are their parts.

It uses Stet's look, icons, tabs, dialog, toasts, shortcuts and gestures, and extra/data_table for a group's pairs. It leaves extra/undo, since taking back is a proved rule of the game and has to stop at the first guess; extra/zoomable, since a press on the map picks a fruit and there's nothing to zoom into; and the combobox's MultiSelect, since the seats are a few checkboxes that should all stay in view.
