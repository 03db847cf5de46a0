# Reviews

## 2027-01-08, at b2024f8

One small bug, in the wording of a reading. None was found in the spec's three rules, the stock or removing rows. A cell is (steps north-west, steps north-east) from the first timber.

### What was tried

The built site was driven in Chromium, by mouse, touch and keys.

- Nine expeditions played at random (33 digs, about 1,600 probes and 870 steps), with reloads. Readings, boots, stock and stars were compared with a separate model. The spec's rules for roads and stumps were measured again in 2,000 bogs.
- Removing rows: paging, sorting, double clicks and taps, keys behind the question, Back while it's open, a second tab, and storage that's full or blocked.
- Odd addresses, a page brought back by Back after another tab's moves, six sizes of phone and tablet, and a logbook of 4,000 digs.
- Two tabs that probed at the same moment, 32 times. No move was lost.

### Bug: a reading calls "the wood at 124 cm" both road and stump

- **Input:** with an empty logbook, open `?site=forest&bog=1`. Probe (1,2), and then (1,1).
- **Right answer:** words that tell the two finds apart. (1,1) is road and (1,2) is a stump, and both lie at 124 cm. A player risks a boot on these words, and the spec's stumps "feel almost the same", so equal depths are to be expected.
- **What it did:** it said "Wood at 124 cm. The grain runs north. It's the road. So the wood at 124 cm is a stump." That reads as calling the timber that was just struck a stump. The canvas labels both cells rightly, but a screen reader gets only the words.

### For the owner to decide

Each of these was seen, and follows from a limit or a decision in README.md.

1. **Removing a finished row can't be undone, and the question doesn't say so.** Complete expedition 1 and remove it. Its link still shows its end, but nothing brings back its row, its stars on the cards or its place as the best.
2. **A killed browser gives probes back.** In expedition 542, probe once, wait 12 seconds, probe three more times 3 seconds apart, and kill Chromium. It reopens with 11 in hand and not 8, and the three readings are gone.
3. **A removed expedition still takes over links, without a word.** Probe once in expedition 2, and remove it. A friend's link to Drowned Forest 2 now opens Sedge Moor 2, with "You're back where you left off."
4. **With nothing listed, the page opens a removed dig.** Cross Sedge Moor 1, remove it, and open an address that names nothing. Its finale shows, where a first visit has a bog to play. Every newcomer starts in that bog.
5. **An expedition that comes back leaves its earlier stars off the cards.** Cross the moor in expedition 2 with three stars, remove the expedition, and probe in its fen. Its row says "3 of 12", but the moor's card has none.
6. **A bog's link with a slip in it opens another bog, without a word.** `?site=fen&bog=5.`, with a sentence's full stop, opens the last played dig, or Sedge Moor 1. A bad expedition link says so.
7. **One damaged entry ends a completed expedition.** If the moor's entry can't be read, the expedition's row and score go, and its link says that it can't begin.

README.md warns that a tab from before expeditions turns them into single digs. That didn't happen with a build of 10d7eea: the old tab said that its move couldn't be saved, and the expedition was kept.

### What the claims permit

These eight slips were planted together in a copy, and `stet prove` still passed. The program has none of them, and README.md now says where those proofs stop.

- The surveyor looks at the road, so that every par is 1.
- No expedition is ever found for the list.
- An expedition's stars are miscounted, which changes the tie for the best.
- Saving a move reorders the other digs, which changes the last played of those that are listed.
- A removal lists every other removed row again.
- A move never lists a single dig again.
- A drag adds a stake that's known to be false.
- The page lays the road again by `road.lay`, and prints part of it in the middle of a dig.
