# The Road Under the Bog

A puzzle on a 2D canvas. A plank road lies under a bog, among stumps that feel almost the same. Find it with a rod, walk it to the far shore, and see the timbers raised.

It's written in Stet, whose pages are experimental, and has only been tried in Chromium.

    stet run --watch    # serves the page, and prints its address
    stet prove
    stet test           # the page tests need Chromium

## Playing

- **Probe** by clicking a cell up to four away. Wood tells you its depth and its grain.
- **Mark** a route by dragging from your feet, by right-clicking, or with the Mark tool. It can go beyond your reach, but it has to be a shape that a road could have, and not known to be false.
- **Walk** it. A false step costs one of your two boots, and losing both ends the dig.

In a single dig, probes never run out, but skipping ahead uses fewer. There's a star for crossing, one for keeping both boots, and one for making par, which is one more probe than a built-in surveyor needs without guessing. Dotted lines sketch where the road could run, and you can turn them off. Help lists the keys. The arrows aim at any cell of the bog that shows, starting from the mouse if that's within reach, and otherwise from your feet.

There are four sites, with 9,999 bogs each. The address names the bog, so a link gives a friend the same one. If it has a site or a bog but names no real one, the page says "There's no such bog.", and opens what a bare address would. The browser keeps every probe and step, so a dig can be resumed but not started over.

Once the finale comes to rest, every timber, stump and hole is whole on the canvas, whether the dig was crossed or lost. For 2 seconds after your step ends a dig, "Another bog" and "On to…" are disabled. A finale that's opened by a link, a reload or another tab's step has them at once.

### Finds that a move settles

A reading says which earlier finds it has taken out of doubt, and so does a step that pulls up stakes.

- One or two get a sentence each, in the order that they were found: "So the find 1 north, 1 north-east of you is a stump." The place is given from your feet, as the keys' aim is, but without a part that's 0. The find that you stand on is "the find underfoot".
- Three or more are counted: "That settles 3 earlier finds: 2 are road, and 1 is a stump.", or "all are road", or "all are stumps".

### Stakes that are known to be false

A boot is the price of a guess. So however it's marked, no cell of a route may:

- enter a hole, probed bare peat, or wood that the page calls a stump;
- enter or leave known wood except along its grain, even the first timber, the wood underfoot or wood that's in doubt.

A refused mark costs nothing, and leaves the stakes as they were. It says which it met first: a hole, peat, a stump or the grain, in that order within one cell. Being ashore, out of line or too sharp a turn comes before those. A drag passes silently over any cell that doesn't fit, and gives one of those four reasons if it's released there.

When a probe rules out stakes, the longest start of the route that could still be staked stays, and the page says how many came up. A step can also show that staked wood is a stump. Those stakes come up in the same way, and the walk stops so that the page can say why.

Unprobed moss is the player's own guess, wherever the sketched lines run, and whether or not they're shown.

### Expeditions

Expedition N, from 1 to 9,999, crosses bog N of each site in order, on one stock of probes. Its address is ?expedition=N, and Bogs offers a new one at random. Each bog is an ordinary dig, and losing both boots in one loses the expedition.

- You set out with 4 probes. Arriving at each bog adds its par, and what's left is carried on.
- A new probe takes one, and a repeat is free. With none in hand, a new probe is refused and reveals nothing, though being ashore or out of reach is said first.
- A lost boot is replaced at the next bog for 2 probes, taken after par is added and never below zero.
- A completed expedition scores its probes to spare. Of those that are listed in Bogs, the best has the most, then the most stars, then the lowest number.

No bog is dug twice:

- An expedition begins with its first probe or step, and only if none of its bogs has been dug. From then on it holds all four, and if it's lost, it frees those that it never reached.
- A held bog isn't offered as a new one. Its link shows its finale if it's finished, and otherwise opens the expedition where it stands.
- An expedition's link opens its first unfinished bog, or its end. So does an address that names nothing, if the last played of the listed digs is one of its bogs.
- Where an expedition doesn't exist or can't begin, the page says why, and opens what it would with no link.

The ticket left these open, and they were decided so:

- An earlier bog's finale shows the probes that were in hand as it ended. Its main button leads to the next bog, even if that's finished too, and its challenge is for that bog alone.
- A tab that has made no move gives way as soon as another tab takes its bog, for an expedition or for a single dig.
- An address that has an expedition goes by that alone, whatever site or bog it has too.
- If no expedition can begin, "New expedition" says so. If a site has no new bog left, its button follows the link to bog 1, as it always has.

### Removing rows from Bogs

Each row of both lists has a Remove button, which asks first. The dig that's showing has none, and nor do the rows of the expedition that's showing.

- The question says what can't come back: a finished dig, a completed or lost expedition with its bogs, or the finished bogs of an expedition that's under way. A dig that's under way gets no such line.
- If another tab finishes the dig or the expedition while the question is open, a yes removes nothing, and it's asked again with its new line.
- What's removed stays off the lists, in every tab, and counts toward neither a site's stars nor the best expedition.
- An expedition takes the rows of its own bogs with it. Every other row stays as it was, in the same order.
- A later probe or step in a bog lists it again, with its expedition if it has one.
- An address that names nothing goes by the last played of the digs that are listed. With none, it follows the link to Sedge Moor 1.
- If a page of a list is emptied, the page before it shows.

The ticket left these open, and they were decided so:

- **Removing a dig doesn't start it over.** Its moves are kept, so its link resumes it or shows its finale, and it's never offered as new. A removed expedition still holds its bogs. So a finished dig's row can't come back, and removing frees no storage.
- Opening a removed dig doesn't list it again, and nor does a repeated or refused probe.
- When a move brings an expedition back, the rows of its earlier bogs stay off the list.
- Removing one of an expedition's bogs leaves the expedition's row, stars and score as they were.

### Limits

- Every message shows whole in a window that's at least 320 by 568, or 740 by 360, and never moves the bog or covers anything. In a smaller one, or with enlarged text, the longest may have to be scrolled. So may they near that limit, if the device's font is a wide one.
- Par shows from the start, though it hints at the road.
- Stakes that haven't been walked aren't saved. A reload, another bog or another tab's move clears them.
- A browser that's killed may lose its last moves.
- Where two tabs disagree, the saved dig wins. One of two saves made within milliseconds may be lost.
- A tab that still runs the page from before expeditions turns them all into single digs when it saves.
- A tab that still runs the page from before Remove lists every row. It undoes no removal, even by a move.

## The rules that it keeps

### Proved

The proofs cover the game's rules. How the page uses those rules is only tested: reading a click or a drag, passing on the stock and par, drawing the answers, and saving them in the browser. Nor does any proof rule out a crash or a hang.

**The bog**

- **The road is one unbroken chain of cells from shore to shore.** Its depth changes by at most 2 cm a cell.
- **It never turns more sharply than the site's limit:** 60° in a cell, and then at least one, two or three straight cells.
- **Every stump can be exposed.** Wherever on the road you can reach a stump, you can also reach one end of its grain, and a probe there finds nothing that leads back. A real timber never fails that test.

**A dig**

- **Probing a cell twice gives the same answer,** and the repeat is free.
- **You can probe just the cells of the bog that are within reach,** though in an expedition a new cell takes a probe in hand. A refused probe changes nothing.
- **A step is firm exactly when it lands on the road.** Otherwise it leaves a hole in that cell, and you stay where you were.
- **Each star is earned exactly when its label says,** and there's no score until the dig is over.
- **Par can be made without a guess.** What's proved is that the surveyor steps only where her readings make the road certain. That par is one more than the probes she needs is only tested.
- **A dig hides its road and stumps until it's over,** and a probe or step gives away nothing but its own answer. The compiler refuses the obvious ways for the page to peek, such as playing on a copy of the game, but not every way. Par does hint at the road.
- **A resumed dig has the probes and steps that it was left with.** Saving never takes back a move, or changes another dig. So if another tab has played that bog differently, or taken it for the other kind of dig, what it saved stands.

**Links**

- **A link is read as just the bog or expedition that it names.** One that names no real one comes with a reason to give, and opens the dig that a bare address would. Splitting the address into its parts, and putting that reason into words, are only tested.

**Hints and stakes**

- **The real road is always among the sketched lines, and a gold line is road.**
- **Wood that's called road is road, and wood that's called a stump is one.** No find stays in doubt once an end of its grain has been probed.
- **A find that's settled as road is road, and one that's settled as a stump is one.** None that a move takes out of doubt is left out, and the steps that are worked out from your feet to a cell lead to that cell. Putting those into words is only tested.
- **A mark never adds a stake that's known to be false,** and a refused mark changes nothing. When false stakes come up, all those before the first false one stay.
- **The real road can always be staked,** a timber at a time, and no stake comes up as false from a route that follows it.

**Expeditions**

Which bogs an expedition holds, and finding the expeditions in a save, are only tested. The rules below and the list of expeditions rest on those.

- **The probes in hand add up, and are never below zero.** A new probe takes one. Arriving at a bog adds its par, and takes 2 for a lost boot, or all there is. What's left is carried on, unless the save is damaged.
- **An expedition begins only if none of its bogs has been dug, and then stays begun.** No single dig changes it, even in a bog that it has freed.
- **A held bog can't be opened or saved as a single dig,** and an expedition can't skip a bog.
- **An expedition's link opens it where it stands,** if it has begun or can. The link of a bog that isn't held opens that bog, as does every bog's link in a save from before expeditions.
- **A new bog is neither dug nor held,** if its site has one left. Only an expedition that can begin is offered as new.
- **An expedition has a score exactly when all four bogs are crossed,** and none that's listed beats the best. Adding up its stars, which settle a tie, is only tested.

**Removing rows**

- **The page removes a row only after a yes,** to a question that had the warning that was worked out for it. That the question names the right row, and that the warning is the right one, are only tested.
- **Removing a row takes off just that row, and an expedition's own bogs.** The other rows stay as they were, in order. With nothing removed, every dig is listed.
- **A probe or step lists its bog again, with its expedition, and no other row.** What's proved is which rows come back. That each move brings them back, and that nothing else does, is only tested.
- **A site's stars are those of its best listed dig.**
- **An address that names nothing goes by the last played of the listed digs,** or with none, shows Sedge Moor 1. That the digs are kept in the order of play is only tested.

### Only tested

- No timber, stump or par has changed in any of the 39,996 bogs, and the surveyor finishes in each. Those tests run as native code, and a page test checks one road and its par at each site in the browser.
- Every expedition can be completed without a guess. The surveyor completes a sample on their stock, each with 8 to spare, and did so for all 9,999 in one sweep.
- Which bogs are held, where each link leads, the stock along the way, and which rows are listed. A model checks those with two tabs that never hear of each other's moves.
- What's removed stays off the lists after a reload and in another tab, even one that puts back its dig or mends its score. Removing leaves the saved logbook as it was.
- A row that no move can bring back goes only after a question that said so, even if another tab finishes it meanwhile. The question goes by the saved score, as the row does, so a save that has lost a dig's score counts it as under way.
- Which rows have a Remove button, the page before an emptied one, and that both lists fit a phone that's 360 wide.
- The longest messages of each kind show whole on ten sizes of window, and leave the bog and the buttons where they were. At 360 by 740 and 915 by 412, they have a line to spare.
- A move that the logbook refuses gives no reading, by the message, the depth chart or a sound.
- The strip, the arrival, the end and the list in Bogs show what was worked out, and the first two fit a phone.
- Bogs have at least half the stumps that their site asks for, and a site and a number always make the same bog.
- The grid's angles, which the claims share with the code. One test measures whole roads again by trigonometry. Its distances are proved.
- A stake is refused only if it's ashore, out of line, too sharp a turn or known to be false, and the reason is the first that it meets. A model checks that over whole digs.
- Each way of marking keeps to those rules, and the page pulls up false stakes after each probe and step.
- The finale has room for every timber, stump and hole, in crossed and lost digs on seven shapes of canvas. Page tests read back the stumps of two bogs that have one far to the side.
- The hints say as much as they should. No line runs through a hole, bare peat or the wrong grain, and there are examples of lines that turn gold, and of doubts that bend and depth settle. The proofs only say that a hint is never wrong.
- The canvas and the depth chart show the lines and verdicts that were worked out.
- A reading names or counts just the finds that it settles. In digs that are played at random, a test paces out each place that the words give, and looks under the moss there.
- Two bogs with the same par and the same answers look and read alike, apart from their numbers. One pair is compared at five moments, by the page's text, the depth chart and a pixel in each nearby cell.
- Over 30 bogs at each site, skipping ahead saves more than one probe in seven.
- The page saves each move, a logbook reads back from its JSON, an older save still loads, and a tab takes up another's moves, or puts back its own if they've been saved over.
- With reduced motion, the picture cuts to each move's outcome and then rests, even in the finale.
- A second press on Walk can't skip the finale, crossed or lost, in a single dig or an expedition.
- Neither a touch with several fingers nor a double click in a dialog spends a probe.
- Mute stops the sounds at once, even those that are still to come. That's tested with a fake speaker.
- The controls, and the rest of what the page says and draws. Page tests read back the figures, the depth chart and some of the canvas's pixels.

Nothing tests how the sounds sound.

### Checked as it runs

- A saved logbook is checked as it's read, and a dig that can't be read is left out. If the text isn't a logbook at all, it counts as empty. Either way, the next save puts the old text aside. A dig's moves are played again under the rules, which leave out any that they refuse.
- What's been removed is saved apart from the logbook. If it can't be read, every row is listed. Of two changes to it within a few milliseconds, one may be lost.
- The stock isn't saved, but worked out from the scores of an expedition's finished bogs. One that's missing, or that the stock couldn't have paid for, holds the expedition at that bog, where it's scored again from the moves. If the moor's entry can't be read, the other three become single digs.
- Each save is checked against the newest logbook. A tab that missed another's moves loses its own latest one, and takes up the saved dig. A browser has no lock on its storage, so if two tabs save within a few milliseconds, a move can still be lost: when they made different moves in one bog, or when the tab that was saved over has already left its bog.

## The code

- site/src/rules has the game and its claims, with no vars or views. Start at road.stet, bog.stet and game.stet. The hints are proved in lines.stet, resuming in attempt.stet, and what stays hidden in secrecy.stet. An expedition's stock is in expedition.stet, what it holds in logbook.stet, where addresses lead in links.stet, and what Bogs lists in listing.stet.
- site/src/picture paints the canvas. It isn't given the road or the stumps until the dig is over.
- site/src has the state, in session.stet and saved.stet, and the views.

Links and saved digs name a bog by its number, so changing how bogs are generated spoils them. Digests in sites.tests and surveyor.tests are there to notice. Those of par take about a minute.

The page uses Stet's look, icons, dialog, toasts, tooltips, shortcuts and data_table. It leaves out extra/zoomable, because a drag marks the route and the camera moves by itself; extra/undo, because only stakes can be taken back, one at a time from the end; and tabs, because Probe and Mark switch a tool and not a panel.
