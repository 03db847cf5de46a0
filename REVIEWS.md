# Reviews

## 2027-01-08, at b2024f8

One small bug, in the wording of a reading. None was found in the spec's three rules, the stock or removing rows. A cell is (steps north-west, steps north-east) from the first timber.

### What was tried

The built site was driven in Chromium, by mouse, touch and keys.

- Nine expeditions played at random (33 digs, about 1,600 probes and 870 steps), with reloads. Readings, boots, stock and stars were compared with a separate model. The spec's rules for roads and stumps were measured again in 2,000 bogs.
- Removing rows: paging, sorting, double clicks and taps, keys behind the question, Back while it's open, a second tab, and storage that's full or blocked.
- Odd addresses, a page brought back by Back after another tab's moves, six sizes of phone and tablet, and a logbook of 4,000 digs.
- Two tabs that probed at the same moment, 32 times. No move was lost.

### Bug: a reading calls "the wood at 124 cm" both road and stump

- **Input:** with an empty logbook, open `?site=forest&bog=1`. Probe (1,2), and then (1,1).
- **Right answer:** words that tell the two finds apart. (1,1) is road and (1,2) is a stump, and both lie at 124 cm. A player risks a boot on these words, and the spec's stumps "feel almost the same", so equal depths are to be expected.
- **What it did:** it said "Wood at 124 cm. The grain runs north. It's the road. So the wood at 124 cm is a stump." That reads as calling the timber that was just struck a stump. The canvas labels both cells rightly, but a screen reader gets only the words.

### For the owner to decide

Each of these was seen, and follows from a limit or a decision in README.md.

1. **Removing a finished row can't be undone, and the question doesn't say so.** Complete expedition 1 and remove it. Its link still shows its end, but nothing brings back its row, its stars on the cards or its place as the best.
2. **A killed browser gives probes back.** In expedition 542, probe once, wait 12 seconds, probe three more times 3 seconds apart, and kill Chromium. It reopens with 11 in hand and not 8, and the three readings are gone.
3. **A removed expedition still takes over links, without a word.** Probe once in expedition 2, and remove it. A friend's link to Drowned Forest 2 now opens Sedge Moor 2, with "You're back where you left off."
4. **With nothing listed, the page opens a removed dig.** Cross Sedge Moor 1, remove it, and open an address that names nothing. Its finale shows, where a first visit has a bog to play. Every newcomer starts in that bog.
5. **An expedition that comes back leaves its earlier stars off the cards.** Cross the moor in expedition 2 with three stars, remove the expedition, and probe in its fen. Its row says "3 of 12", but the moor's card has none.
6. **A bog's link with a slip in it opens another bog, without a word.** `?site=fen&bog=5.`, with a sentence's full stop, opens the last played dig, or Sedge Moor 1. A bad expedition link says so.
7. **One damaged entry ends a completed expedition.** If the moor's entry can't be read, the expedition's row and score go, and its link says that it can't begin.

README.md warns that a tab from before expeditions turns them into single digs. That didn't happen with a build of 10d7eea: the old tab said that its move couldn't be saved, and the expedition was kept.

### What the claims permit

These eight slips were planted together in a copy, and `stet prove` still passed. The program has none of them, and README.md now says where those proofs stop.

- The surveyor looks at the road, so that every par is 1.
- No expedition is ever found for the list.
- An expedition's stars are miscounted, which changes the tie for the best.
- Saving a move reorders the other digs, which changes the last played of those that are listed.
- A removal lists every other removed row again.
- A move never lists a single dig again.
- A drag adds a stake that's known to be false.
- The page lays the road again by `road.lay`, and prints part of it in the middle of a dig.

## 2027-01-08, a second look, at 2e4e29c

One small bug, again in the wording of a reading. Nothing was found that loses a move, a probe or a boot. Cells are named as above.

### What was tried

The built site was driven in Chromium, in places that the review above left out.

- Stakes and hints, in 34 digs played at random (about 2,150 marks and 1,500 probes). Each refusal, and the 69 probes that pulled up stakes, matched a separate model. No gold line or label on the canvas was false, and no settled find went back into doubt.
- Par in the browser, against native code, in bogs 1 to 600 of each site.
- Saves made by playing builds of 4d9f437, 5290ae5, 10d7eea and aace373. Each opened with the same rows and figures.
- Double clicks and taps on Walk, Stop, Bogs, Help and the finale's buttons. A reload, Forward, Bogs and a frozen tab in the middle of a walk.
- Keys with modifiers or the focus elsewhere, a long press, a scrolled or turned phone, forced colors, and messages at 14 sizes of window.
- A dig of 310 probes, which is every cell in reach along the road, and a page left open for three minutes. Neither was slow, and the heap stayed under 4 MB.

### Bug: a reading says "road too" of a probe that found a stump or peat

- **Input:** with an empty logbook, open `?site=fen&bog=1`. Probe (2,2), (1,4) and then (2,1).
- **Right answer:** words that call (2,1) a stump and only (2,2) road, as in "It's a stump. So the wood at 127 cm is road."
- **What it did:** it said "Wood at 129 cm. The grain runs north-west. It's a stump. So the wood at 127 cm is road too." That "too" calls the stump road. Probing (2,2), (2,1) and (1,2) gives "Soft peat all the way down. So the wood at 127 cm is road too." The verdicts themselves are right. Unlike the bug above, it doesn't need two finds at one depth.

The bug above is still there, and can be starker. In `?site=fen&bog=15`, probing (2,2), (4,4) and (3,3) ends with "So the wood at 156 cm is road too. So the wood at 156 cm is a stump."

### For the owner to decide

Each of these was seen, and breaks no rule in SPEC.md or README.md.

1. **The same answer twice running gives a screen reader nothing to say.** In Sedge Moor 542, probe (2,0) and then (0,2). Both are peat, so the second spends a probe and changes no live region. That was read from the page, and not tried with a screen reader.
2. **On a phone, the end of a long reading is out of sight, and that's where it says that stakes came up.** In Alder Fen 15, probe (2,2) and (4,4), mark (4,4), and probe (3,3). At 360 by 740 the last line has to be scrolled to, and at 915 by 412 over two of six lines do.
3. **A slow second press on Walk skips the finale.** With one stake to go, press Walk twice, 0.6 seconds apart. "On to Alder Fen" has taken its place, and opens a new bog before the timbers rise. A quicker double click is ignored.
4. **Mark stays chosen in the next bog, which says "Pick a cell ahead to probe."** Finish a bog with the Mark tool, go on, and tap a cell ahead. It sets stakes.
5. **The arrow keys can't scroll the results.** At 1280 by 600, half of the column beside an expedition's last finale is out of sight. After a click in it, Down doesn't scroll it, though Page Down does.
6. **Sorting "Your digs" by name sorts only by site.** Sedge Moor 2, 10, 100 and 9 stay in the order of play, while the expeditions above them sort by number.
