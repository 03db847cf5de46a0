# The Road Under the Bog

This is a puzzle for armchair archaeologists, played on a web page. An ancient plank road winds under a bog, among stumps that feel almost the same. You find it with a rod, walk it to the far shore, and see the timbers raised. The road bends gently and keeps a steady depth, so the skill is to skip ahead and cross in few probes.

The page is written in Stet, whose pages are experimental, and it has only been tried in Chromium.

## Your first bog

Run `stet run --watch`, and open <http://127.0.0.1:8080/?site=moor&bog=1>. If you've dug that bog before, use a private window. You stand on the first timber, and north is straight ahead.

| What you do | What the page says |
|-|-|
| Click the third cell north of you, to probe it. | Wood at 145 cm. The grain bends from north to north-west. Road, or a stump? |
| Click the cell just north of that wood. | Soft peat all the way down. |
| Click the cell just north-west of the wood, where its grain leads. | Wood at 147 cm. The grain runs north-west. It's the road. So the find 3 north of you is road. |
| Drag from your feet to the first find and on to the second, to mark a route. | 4 stakes set. Walk when you trust the route. |
| Press Walk. | The moss trembles, but holds. That's 4 steps along the road. |

Go on like that to the far shore. Help explains the game and lists the keys, and Bogs offers other bogs and lists those that you've dug.

## The rules

### A dig

There are four sites, with 9,999 bogs each. A dig is your one attempt at a bog. The browser keeps every probe and step, so a dig can be resumed but never started over.

- **Probe** by clicking a cell up to four away. Wood tells you its depth and its grain. A repeat is free, and in a single dig, probes never run out.
- **Mark** a route by dragging from your feet, by right-clicking, or with the Mark tool. It can go beyond your reach.
- **Walk** the route. A false step costs one of your two boots, and losing both ends the dig.

The arrow keys aim at any cell of the bog that shows. They start from the mouse if that's within reach, and otherwise from your feet. Dotted lines sketch where the road could run, and you can turn them off.

There's a star for crossing, one for keeping both boots, and one for making par. Par is one more probe than a built-in surveyor needs without guessing.

A dig that's crossed or lost ends in a finale, which comes to rest with every timber, stump and hole whole on the canvas. For 2 seconds after your own step ends a dig, "Another bog" and "On to…" are disabled. A finale that's opened by a link, a reload or another tab's step has them at once.

### Finds

A reading says which earlier finds it has settled, and so does a step that pulls up stakes.

- One or two get a sentence each, in the order that they were found: "So the find 1 north, 1 north-east of you is a stump." The place is given from your feet, without a part that's 0, and the find that you stand on is "the find underfoot".
- Three or more are counted: "That settles 3 earlier finds: 2 are road, and 1 is a stump." If they're alike, it says "all are road" or "all are stumps".

### Stakes

A boot is the price of a guess, so a route has to be a shape that a road could have, and can't be known to be false. It may not enter a hole, probed bare peat, or wood that the page calls a stump. It may enter or leave known wood only along the grain, even if that's the first timber, underfoot or in doubt. Unprobed moss is your own guess, wherever the sketched lines run.

- A refused mark costs nothing, and leaves the stakes as they were. Being ashore, out of line or too sharp a turn is said first. Otherwise the page says what the route met first: a hole, peat, a stump or the grain, in that order within one cell.
- A drag passes silently over any cell that doesn't fit, and gives one of those last four reasons if it's released there.
- When a probe or a step rules out stakes, the longest start of the route that could still be staked stays, and the page says how many came up. A walk stops there, so that you can read why.

### Expeditions

Expedition N, from 1 to 9,999, crosses bog N of each site in order, on one stock of probes. Each bog is an ordinary dig, and losing both boots in one loses the expedition.

- You set out with 4 probes. Arriving at each bog adds its par, and what's left is carried on.
- A new probe takes one. With none in hand, it's refused and reveals nothing, though being ashore or out of reach is said first.
- A lost boot is replaced at the next bog for 2 probes, which are taken after par is added, and never take the stock below zero.
- A completed expedition scores its probes to spare. The best of those that are listed has the most, then the most stars, then the lowest number.
- An earlier bog's finale shows the probes that were in hand as it ended. Its main button leads to the next bog, even if that's finished too, and its challenge is for that bog alone.

An expedition begins with its first probe or step, and only if none of its bogs has been dug. From then on it *holds* all four, and if it's lost, it frees those that it never reached.

Bogs offers new bogs and expeditions at random, and never a bog that's dug or held. If no expedition can begin, "New expedition" says so. If a site has no new bog left, its button follows the link to bog 1.

### Addresses

The address names what's showing, so a link gives a friend the same bog.

- `?site=fen&bog=5` opens that bog. If it's held and unfinished, the link opens its expedition instead.
- `?expedition=5` opens that expedition's first unfinished bog, or its end. Any site or bog in the same address is ignored.
- An address that names nothing opens the last played of the listed digs, or its expedition if that bog is held. With none listed, it follows the link to Sedge Moor 1.
- If a bog or an expedition doesn't exist, or the expedition can't begin, the page says so, and opens what an address that names nothing would.

### Removing rows from Bogs

Each row of both lists has a Remove button, except for the dig that's showing and the rows of the expedition that's showing.

- Remove asks first, and says what can't come back: a finished dig, a completed or lost expedition with its bogs, or the finished bogs of an expedition that's under way. A dig that's under way gets no warning. If another tab finishes the dig or the expedition meanwhile, a yes removes nothing, and the question is asked again with its new warning.
- A removed row stays off the lists in every tab, and counts toward neither a site's stars nor the best expedition. If a page of a list is emptied, the page before it shows.
- An expedition takes the rows of its own bogs with it. Every other row stays as it was, in the same order, so removing a bog leaves its expedition's row, stars and score alone.
- Removing only hides a row, and frees no storage. A removed dig's link still resumes it or shows its finale, and it's never offered as new. A removed expedition still holds its bogs.
- Only a new probe or step in a bog lists it again, with its expedition if it has one. The rows of that expedition's earlier bogs stay off the list.

### Tabs and damaged saves

These rules are checked as the page runs, on each read or save.

- Where two tabs disagree, the saved dig wins, and a tab that missed another's moves loses its own latest one. A tab that has made no move gives way as soon as another takes its bog, for an expedition or for a single dig.
- A saved dig that can't be read is left out, and text that isn't a logbook at all counts as empty. Either way, the next save puts the old text aside. A dig's moves are played again under the rules, which leave out any that they refuse.
- What's been removed is saved apart from the logbook. If it can't be read, every row is listed.
- The stock is worked out from the scores of an expedition's finished bogs. If a score is missing, or the stock couldn't have paid for it, the expedition stops at that bog, which is scored again from its moves.

## Limits

**In play**

- Every message shows whole in a window that's at least 320 by 568, or 740 by 360, and never moves the bog or covers anything. The longest may have to be scrolled in a smaller window, with enlarged text, or near that limit with a wide font.
- Par shows from the start, though it hints at the road.
- Mark stays chosen in the next bog, though the page says to pick a cell to probe.
- The same answer twice running doesn't change the message, so a screen reader may say nothing.
- The arrow keys don't scroll the column beside the bog, though Page Down does.

**In Bogs**

- Sorting "Your digs" by name sorts only by site.
- A link to an unfinished bog of a removed expedition opens that expedition, and doesn't say why.
- With no dig listed, the page opens Sedge Moor 1 even if you've finished and removed it.
- When a removed expedition comes back, its earlier stars count in its row, but not on the sites' cards.

**In what's saved**

- Stakes aren't saved, so a reload, another bog or another tab's move clears them.
- A browser that's killed may lose its last moves, and so give back their probes.
- A browser has no lock on its storage, so of two saves within a few milliseconds, one may be lost. That can cost a removal, or a move if the tabs made different moves in one bog or the tab that was saved over has left its bog.
- If the moor's entry can't be read, its expedition loses its row and score, and the other three bogs become single digs.
- A tab that was left open from before expeditions can't save once a newer page has, and says so. But if that old version is served again, its first save turns every expedition into single digs.
- A tab that still runs the page from before Remove lists every row. It undoes no removal, even by a move.

## What's proved, and what's only tested

The proofs cover the game's rules, and don't rule out a crash or a hang. How the page uses those rules is only tested: reading a click or a drag, passing on the stock and par, drawing the answers, and saving them in the browser.

### The bog

These are proved:

- The road is one unbroken chain of cells from shore to shore, and its depth changes by at most 2 cm a cell.
- It never turns more sharply than the site's limit, which is 60° in a cell, and then at least one, two or three straight cells.
- Every stump can be exposed. Wherever on the road you can reach a stump, you can also reach one end of its grain, and a probe there finds nothing that leads back. A real timber never fails that test.

These are only tested:

- A site and a number always make the same bog, with at least half the stumps that the site asks for. No timber, stump or par has changed in any of the 39,996 bogs. That's tested in native code, and for one bog of each site in the browser.
- The grid's angles, which the claims share with the code, agree with trigonometry. Its distances are proved.

### A dig

These are proved:

- You can probe just the cells of the bog that are within reach, though in an expedition a new cell takes a probe in hand. A refused probe changes nothing, and a repeat gives the same answer for free.
- A step is firm exactly when it lands on the road. Otherwise it leaves a hole in that cell, and you stay where you were.
- Each star is earned exactly when its label says, and there's no score until the dig is over.
- The surveyor steps only where her readings make the road certain.
- A dig hides its road and stumps until it's over, and a probe or step gives away nothing but its own answer. The compiler refuses the obvious ways for the page to peek, such as playing on a copy of the game, but not every way.

These are only tested:

- The surveyor finishes every bog, and par is one more than the probes that she needs. At each site, her skipping ahead saves more than one probe in seven.
- Two bogs with the same par and the same answers look and read alike. One such pair is compared.

### Hints and stakes

These are proved:

- The real road is always among the sketched lines, and a gold line is road.
- Wood that's called or settled as road is road, and likewise for a stump. No find stays in doubt once an end of its grain has been probed.
- No find that a move settles is left out, and the steps that are worked out from your feet to a cell lead to that cell.
- A mark never adds a stake that's known to be false, and a refused mark changes nothing. When false stakes come up, all those before the first false one stay.
- The real road can always be staked, a timber at a time, and no stake comes up from a route that follows it.

These are only tested:

- The hints say as much as they should, so no line runs through a hole, bare peat or the wrong grain.
- A reading's words name or count just the finds that it settles.
- A stake is refused only for a reason in the rules, and the first one that it meets. Each way of marking keeps to that, and the page pulls up false stakes after each move.

### Expeditions and links

Which bogs an expedition holds, and finding the expeditions in a save, are only tested. Given those, these are proved:

- The probes in hand add up as the rules say, and are never below zero. What's left is carried on, unless the save is damaged.
- An expedition begins only if none of its bogs has been dug, and then stays begun. It can't skip a bog, and no single dig changes it, even in a bog that it has freed.
- A held bog can't be opened or saved as a single dig. A new bog is neither dug nor held, if its site has one left, and only an expedition that can begin is offered as new.
- An expedition has a score exactly when all four bogs are crossed, and none that's listed beats the best.
- A link is read as just the bog or expedition that it names. One that names no real one comes with a reason to give, and opens the same dig as an address that names nothing.
- An expedition's link opens it where it stands, if it has begun or can. The link of a bog that isn't held opens that bog, as does every bog's link in a save from before expeditions.
- An address that names nothing goes by the last played of the listed digs, if they're kept in the order of play. With none, it shows Sedge Moor 1.

These are only tested:

- Every expedition can be completed without a guess. The surveyor completes a sample with 8 probes to spare, and once did so for all 9,999.
- An expedition's stars, which settle a tie, are added up rightly.
- An address is split into its parts, and a bad one's reason is put into words.
- The digs are kept in the order of play. A plain model checks that, with the held bogs, the links, the stock and the lists, in two tabs that never hear of each other's moves.

### Saving and removing

These are proved:

- A resumed dig has the probes and steps that it was left with. Saving never takes back a move, or changes another dig. So if another tab has played that bog differently, or taken it for the other kind of dig, what it saved stands.
- The page removes a row only after a yes, to a question that had the warning that was worked out for it.
- Removing a row takes off just that row, and an expedition's own bogs. With nothing removed, every dig is listed.
- Listing a bog again brings back its row and its expedition's, and no other.
- A site's stars are those of its best listed dig.

These are only tested:

- The page saves each move, and older saves still load. A tab takes up another's moves, or puts back its own if they've been saved over.
- A move that the logbook refuses gives no reading, by the message, the depth chart or a sound.
- The right rows have a Remove button, and its question names the right row and gives the right warning. The warning goes by the saved score, as the row does, so a dig that has lost its score counts as under way.
- Each move lists its bog again, and nothing else does. Removing leaves the logbook as it was, and outlasts a reload.

### The page

These are only tested, and nothing tests how the sounds sound.

- The canvas, the depth chart, the figures and the lists show what was worked out.
- The finale has room for all that it raises, on seven shapes of canvas, and a second press on Walk can't skip it.
- The controls and the lists fit a phone, and the longest messages show whole in ten sizes of window.
- The mouse, touch and the keys work, and neither several fingers nor a double click in a dialog spends a probe.
- With reduced motion, the picture cuts to each outcome and then rests. Mute stops the sounds at once, even those still to come.

## The code

Run `stet prove` and `stet test` after a change. The page tests need Chromium. Links and saves name a bog by its number, so changing how bogs are generated spoils them, which the digests in sites.tests and surveyor.tests are there to notice.

**site/src/rules** has the game and its claims, with no vars or views. Start at road.stet, bog.stet and game.stet.

| For | Read |
|-|-|
| The ground | hex, wood, road, bog, sites |
| A dig, and what it hides | game, notes, secrecy, score, surveyor |
| Hints and stakes | lines, route |
| The saved record, and resuming from it | logbook, writing, replay, attempt |
| An expedition's stock, and the bogs that it holds | expedition, holdings, expedition_proofs |
| Addresses, and the rows of Bogs | links, listing |

**site/src** has the page, with each var in the file for its job.

| For | Read |
|-|-|
| The browser's storage, and the address | saved, preferences, navigation |
| The dig that's showing, and keeping it up to date | session, loading, other_tabs |
| Playing it | tools, staking, walking, finale |
| The message, the picture's state and the sounds | status, words, effects, sound |
| The pointer and the keys | controls, keys, aiming |
| The views | app, board, panel, profile, report, atlas, help, modal, stars |

**site/src/picture** paints the canvas, and isn't given the road or the stumps until the dig is over. **site/style.css** lists the four layouts, which layouts.tests measures. The tests share their steps on the page in driver.tests, their games in rules/helpers.tests, and their saves in rules/entries.tests.

The page uses Stet's look, icons, dialog, toasts, tooltips, shortcuts and data_table. It leaves out extra/zoomable, because a drag marks the route and the camera moves by itself; extra/undo, because only stakes can be taken back, one at a time from the end; and tabs, because Probe and Mark switch a tool and not a panel.
