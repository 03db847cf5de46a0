# The Road Under the Bog

A puzzle on a 2D canvas. A plank road lies under a bog, among stumps that feel almost the same. Find it with a rod, walk it to the far shore, and see the timbers raised.

It's written in Stet, whose pages are experimental, and has only been tried in Chromium.

    stet run --watch    # serves the page, and prints its address
    stet prove
    stet test           # the page tests need Chromium

## Playing

- **Probe** by clicking a cell up to four away. Wood tells you its depth and its grain.
- **Mark** a route by dragging from your feet, by right-clicking, or with the Mark tool. It can go beyond your reach, but it has to be a shape that a road could have.
- **Walk** it. A false step costs one of your two boots, and losing both ends the dig.

Probes never run out, but skipping ahead uses fewer. There's a star for crossing, one for keeping both boots, and one for making par, which is one more probe than a built-in surveyor needs without guessing. Dotted lines sketch where the road could run, and you can turn them off. Help lists the keys.

There are four sites, with 9,999 bogs each. The address names the bog, so a link gives a friend the same one. The browser keeps every probe and step, so a dig can be resumed but not started over. Stakes that haven't been walked aren't kept.

## The rules that it keeps

### Proved

- **The road is one unbroken chain of cells from shore to shore.** Its depth changes by at most 2 cm a cell.
- **It never turns more sharply than the site's limit:** 60° in a cell, with one, two or three straight cells between bends.
- **Every stump can be exposed.** From any timber where you can reach a stump, you can also reach a cell at one end of its grain, and a probe there finds nothing that leads back to it. That test never condemns a real timber.
- **Probing a cell twice gives the same answer,** and adds no second reading. While a dig is under way, a probe is accepted exactly when its cell is in the bog and within reach.
- **A step is firm exactly when it lands on the road.** Otherwise it leaves one hole, and the walker where they were.

The proofs are about calls that return. They don't rule out a panic, such as an overflow.

### Only tested

- Bogs have at least half the stumps that their site asks for, and a site and a number always make the same bog.
- The grid's distances and angles, which the claims share with the code. One test measures whole roads again by trigonometry.
- The real road can always be staked, and is always among the sketched lines.
- Wood that the page calls road is road, and wood that it calls a stump is one. That's proved where the verdict comes from the ends of the grain or from a step, and only tested where it comes from bend and depth.
- A bog can be crossed without guessing. Over 30 bogs at each site, skipping ahead saves more than one probe in seven.
- Stars, saving, the controls, and what the page says and draws. Page tests read back the figures, the depth chart and some of the canvas's pixels.

Nothing tests how the sounds sound, or the reduced-motion mode.

## The code

- site/src/rules has the game and its claims, with no vars or views. Start at road.stet, bog.stet and game.stet.
- site/src/picture paints the canvas. It isn't given the road or the stumps until the dig is over.
- site/src has the state, in session.stet and saved.stet, and the views.

Links and saved digs name a bog by its number, so changing how bogs are generated spoils them. A test in sites.tests is there to notice.

The page uses Stet's look, icons, dialog, toasts, tooltips, shortcuts and data_table. It leaves out extra/zoomable, because a drag marks the route and the camera moves by itself; extra/undo, because only stakes can be taken back, one at a time from the end; and tabs, because Probe and Mark switch a tool and not a panel.
