// Expeditions, as they're played on the page.
import json
import test_tabs { BrowserTab, css, wait }
import ./driver {
  click, cross, drag, listed, message, open_bog, place, press_at, store, tally, visit, walk,
  walk_to,
}
import ./rules/entries { crossing, leg, probed }
import ./rules/helpers { at }
import ./rules/hex
import ./rules/logbook { Entry, Move }
import ./rules/score { Score }
import ./rules/sites { Dig, Site }

with test_tabs

const moor = Dig { site: :moor, number: 1 }
const fen = Dig { site: :fen, number: 1 }
const moss = Dig { site: :moss, number: 1 }
const forest = Dig { site: :forest, number: 1 }

fn open_first() -> BrowserTab { open_bog("/?expedition=1") }

// A single dig with 30 probes and two steps north, which leaves (4, 4) unprobed.
fn much_probed(dig: Dig) -> Entry {
  cells = at(2, 2).within(4).filter(cell => cell.row() > 0 and cell != at(4, 4))
  probes = cells[..30].map(cell => Move.probe(cell.nw, cell.ne))
  Entry { dig, moves: List.filled(2, Move.step(:north)) + probes, score: none }
}

test "a new probe takes one from the stock, and no reload or link gives it back" {
  set_time_limit(240s)
  tab = open_first()
  expect place(tab) == "Sedge Moor, bog 1" and tally(tab) == "12 0 8 2"
  expect message(tab).starts_with("You arrive with 12 probes: 4 carried, 8 added and nothing paid.")
  expect tab.stored(:local, "logbook") is none
  for _ in 0..2 { click(tab, at(2, 2)) }
  expect tally(tab) == "11 1 8 2"
  tab.reload()
  expect tally(tab) == "11 1 8 2"
  for address in ["/?site=moor&bog=1", "/?site=moss&bog=1", "/"] {
    tab.visit(address)
    expect tab.address() == "/?expedition=1"
    expect place(tab) == "Sedge Moor, bog 1" and tally(tab) == "11 1 8 2"
  }

  tab.visit("/?expedition=2")
  expect tally(tab) == "14 0 10 2"
}

test "with none in hand, a new probe is refused, and all else goes on" {
  set_time_limit(240s)
  tab = open_first()
  edges = [1, 2, 3, 4].flat_map(far => [at(far, 0), at(0, far)])
  for used, cell in edges + [at(2, 1), at(3, 1), at(1, 2), at(1, 3)] {
    expect tab.is_visible(css(".in-hand .over")) == (12 - used <= 3)
    click(tab, cell)
    expect message(tab) == "Soft peat all the way down."
  }

  expect tally(tab) == "0 12 8 2"
  tab.reload()
  wait(1s)
  drag(tab, [at(0, 0), at(4, 4)])
  expect message(tab).starts_with("4 stakes set.")
  saved = tab.stored(:local, "logbook")
  click(tab, at(4, 4))
  expect message(tab) == "You have no probes in hand. Mark your best guess, and walk it."
  click(tab, at(5, 5))
  expect message(tab).starts_with("That's beyond your rod.")
  click(tab, at(-1, -1))
  expect message(tab) == "That's dry land."
  click(tab, at(1, 0))
  expect message(tab) == "Same as before. Soft peat all the way down."
  expect tally(tab) == "0 12 8 2" and tab.stored(:local, "logbook") == saved

  walk(tab)
  expect tally(tab) == "0 12 8 1"
  drag(tab, [at(3, 3), at(4, 3)], from: at(3, 3))
  walk(tab)
  expect message(tab).ends_with("That's 4 steps along the road.")

  store(tab, [much_probed(Dig { site: :moor, number: 3 })])
  tab.visit("/?site=moor&bog=3")
  expect tally(tab).starts_with("30 ") and not tab.is_visible("In hand")
}

test "an expedition that can't begin or doesn't exist says so, and opens the latest dig" {
  set_time_limit(240s)
  (first, second) = (open_first(), open_bog("/?site=fen&bog=1"))
  expect tally(second) == "0 15 2"
  click(second, at(1, 1))
  second.visit("/?expedition=1")
  for tab in [first, second] {
    expect message(tab).starts_with("That expedition can't begin: Alder Fen 1 has been dug.")
    expect tab.address() == "/?site=fen&bog=1" and tally(tab) == "1 15 2"
  }

  for number in ["0", "10000", "x", ""] {
    first.visit("/?expedition={number}")
    expect message(first).starts_with("There's no such expedition.")
    expect first.address() == "/?site=fen&bog=1" and tally(first) == "1 15 2"
  }
}

test "a save from before expeditions opens as single digs" {
  set_time_limit(240s)
  steps = `{"step":"north"},`.repeat(3)
    + `{"step":"north_west"},`.repeat(8)
    + `{"step":"north"},`.repeat(7)
    + `{"step":"north_east"},{"step":"north_east"}`
  crossed = `{"dig":{"site":"moor","number":1},"moves":[`
    + steps
    + `],"score":{"probes":0,"par":8,"boots_left":2}}`
  under_way =
    `{"dig":{"site":"fen","number":1},"moves":` + json.encode(much_probed(fen).moves) + "}"
  tab = open_bog("/?site=fen&bog=1")
  tab.store(:local, "logbook", `{"entries":[` + "{under_way},{crossed}]}")
  expect tally(tab) == "30 15 2"
  click(tab, at(4, 4), from: at(2, 2))
  expect tally(tab) == "31 15 2"
  tab.visit("/?site=moor&bog=1")
  expect tally(tab) == "0 8 2" and tab.is_visible("3 of 3 stars")
  tab.visit("/?expedition=1")
  expect message(tab).starts_with("That expedition can't begin: Sedge Moor 1 has been dug.")
  tab.click("Bogs")
  expect listed(tab, ".expeditions").is_empty() and tab.is_visible("Alder Fen 1")
}

test "a tab that's waiting at a bog can't scout it once an expedition has begun" {
  set_time_limit(240s)
  is_heard = each(true, false)
  tab = open_bog("/?site={each("moor", "moss")}&bog=1")
  store(tab, [leg(probed(:moor, 1, at(1, 0)))], is_heard)
  saved = tab.stored(:local, "logbook")
  if not is_heard { click(tab, at(2, 2)) }
  expect tab.address() == "/?expedition=1" and tally(tab) == "11 1 8 2"
  expect message(tab) == "You're back where you left off."
  expect tab.stored(:local, "logbook") == saved
}

test "an expedition doesn't begin in a tab that missed the digging of one of its bogs" {
  set_time_limit(120s)
  tab = open_first()
  store(tab, [probed(:fen, 1)], is_heard: false)
  click(tab, at(2, 2))
  expect message(tab).starts_with("That expedition can't begin: Alder Fen 1 has been dug.")
  expect tally(tab) == "1 15 2"
}

test "a leg that's saved over is put back as a leg" {
  set_time_limit(120s)
  tab = open_first()
  store(tab, [leg(crossing(moor))])
  visit(tab, "/")
  click(tab, at(1, 1))
  store(tab, [leg(crossing(moor))])
  tab.reload()
  expect place(tab) == "Alder Fen, bog 1" and tally(tab) == "26 1 15 2"
}

// The strip of four bogs, with the one that's showing in brackets.
fn strip(tab: BrowserTab) -> Text {
  showing = tab.texts(css(".strip [aria-current]"))
  names = tab.texts(css(".strip li")).map(name => if showing.has(name) { "[{name}]" } else { name })
  names.join(" ").lower_ascii()
}

test "a crossing shows its finale, and going on adds the next par just once" {
  set_time_limit(240s)
  tab = open_first()
  expect tab.is_visible("Expedition 1") and strip(tab) == "[moor] fen moss forest"
  for (nw, ne) in [(2, 2), (3, 3), (4, 3)] { press_at(tab, nw, ne, "p") }
  cross(tab, moor)
  expect tab.is_visible("3 of 3 stars") and tally(tab) == "9 3 8 2"
  tab.click("Copy a challenge")
  expect (tab.copied() else "").ends_with("/?site=moor&bog=1")
  for goes_back in [true, false] {
    tab.click("On to Alder Fen")
    expect place(tab) == "Alder Fen, bog 1" and tally(tab) == "24 0 15 2"
    expect tab.address() == "/?expedition=1" and strip(tab) == "moor (crossed) [fen] moss forest"
    if goes_back { tab.back() } else { tab.visit("/?site=moor&bog=1") }
    expect tab.is_visible("3 of 3 stars") and tally(tab) == "9 3 8 2"
  }

  tab.click("On to Alder Fen")
  second = open_first()
  expect tally(tab) == "24 0 15 2" and tally(second) == "24 0 15 2"
  click(second, at(1, 1))
  expect tally(tab) == "23 1 15 2" and tally(second) == "23 1 15 2"
}

test "the help explains an expedition, and promises endless probes only in a single dig" {
  set_time_limit(120s)
  tab = open_first()
  tab.click("Help")
  expect tab.has_text(css(".help"), "In a single dig, probes never run out.")
  expect tab.has_text(css(".help"), "You set out with 4, each bog adds its par")
  expect tab.has_text(css(".help"), "replaced at the next bog for 2 probes")
}

// A line for each bog that the end lists, and then its two of totals.
fn the_end(tab: BrowserTab) -> List<Text> {
  cells = tab.texts(css(".legs td"))
  rows = List.filled_by(cells.size / 4, row => {
    stars = tab.name_of(css(".legs tbody tr:nth-child({row + 1}) .rating"))
    "{cells[row * 4..row * 4 + 3].join(", ")}, {stars}"
  })

  rows + tab.texts(css(".legs p > *"))
}

test "boots are paid for along the way, and the end lists every bog and scores what's left" {
  set_time_limit(480s)
  tab = open_first()
  walk_to(tab, 4, 4)
  cross(tab, moor, from: 3)
  tab.click("On to Alder Fen")
  expect tally(tab) == "25 0 15 2"
  expect message(tab)
    .starts_with("You arrive with 25 probes: 12 carried, 15 added and 2 paid for a boot.")
  for far in [1, 2] { press_at(tab, far, far, "p") }
  cross(tab, fen)
  tab.click("On to Curlew Moss")
  expect tally(tab) == "44 0 21 2"
  cross(tab, moss)
  expect the_end(tab).is_empty()
  tab.click("On to Drowned Forest")
  expect tally(tab) == "65 0 21 2"
  press_at(tab, 1, 1, "p")
  walk_to(tab, 4, 4)
  cross(tab, forest, from: 3)

  for next in ["/?expedition=1", "/?site=forest&bog=1", "/?site=fen&bog=1"] {
    expect message(tab).ends_with("with 64 probes to spare.")
    expect the_end(tab) == [
      "Sedge Moor A jade axe head, 0, 8, 2 stars",
      "Alder Fen A solid oak wheel, 2, 15, 3 stars",
      "Curlew Moss A keg of bog butter, 0, 21, 3 stars",
      "Drowned Forest A guardian of the road, 1, 21, 2 stars",
      "10 of 12 stars",
      "The expedition is completed, with 64 probes to spare.",
    ]

    tab.click("Copy a challenge")
    copied = tab.copied() else ""
    expect copied.starts_with(
      "I completed expedition 1 with 64 probes to spare and 10 of 12 stars. Try the same expedition: http"
    )
    expect copied.ends_with("/?expedition=1")
    tab.visit(next)
  }

  expect the_end(tab).is_empty() and tally(tab) == "23 2 15 2"
}

test "a lost expedition has no score, and digging the bogs that it frees changes nothing" {
  set_time_limit(240s)
  tab = open_first()
  cross(tab, moor)
  tab.click("On to Alder Fen")
  for (nw, ne) in [(1, 1), (1, 0), (0, 1)] { walk_to(tab, nw, ne) }
  ending = the_end(tab)
  expect ending == [
    "Sedge Moor A jade axe head, 0, 8, 3 stars",
    "Alder Fen, 0, 15, 0 stars",
    "3 of 12 stars",
    "The expedition is lost at Alder Fen.",
  ]

  expect strip(tab) == "moor (crossed) [fen (lost)] moss forest"
  tab.click("Copy a challenge")
  expect (tab.copied() else "").starts_with("I lost expedition 1 at Alder Fen, with 3 of 12 stars.")

  visit(tab, "/?site=moss&bog=1")
  cross(tab, moss)
  expect tally(tab) == "0 21 2" and tab.is_visible("3 of 3 stars") and strip(tab) == ""
  tab.visit("/?expedition=1")
  expect the_end(tab) == ending and place(tab) == "Alder Fen, bog 1"
  tab.click("Bogs")
  expect listed(tab, ".expeditions") == ["Expedition 1, Lost, 3 of 12, "]
    and not tab.is_visible(css(".best"))
}

fn probes(count: Int) -> List<Move> {
  [at(1, 1), at(2, 2), at(3, 3), at(4, 4), at(1, 0)][..count].map(
    cell => Move.probe(cell.nw, cell.ne)
  )
}

test "Bogs lists each expedition, and stars settle a tie for the best" {
  set_time_limit(120s)
  tab = open_first()
  stumble: List<Move> = [:step(:north_west)]
  first: List<Entry> = [
    leg(crossing(moor, stumble)),
    leg(crossing(fen, probes(2))),
    leg(crossing(moss)),
    leg(crossing(forest, probes(1) + stumble)),
  ]

  second = Site.all.map(
    site => leg(crossing(Dig { site, number: 2 }, probes(if site == :forest { 4 } else { 5 })))
  )
  store(tab, first + second + [leg(crossing(Dig { site: :moor, number: 3 }, stumble))])
  tab.click("Bogs")
  expect tab.texts(css(".best"))
    == ["Your best is expedition 2, with 64 probes to spare and 12 of 12 stars."]
  expect listed(tab, ".expeditions") == [
    "Expedition 1, Completed, 10 of 12, 64",
    "Expedition 2, Completed, 12 of 12, 64",
    "Expedition 3, Under way, 2 of 12, ",
  ]

  tab.click("Expedition 3")
  expect place(tab) == "Alder Fen, bog 3" and tab.address() == "/?expedition=3"
}

test "an expedition's link in Bogs leads on from a finale that has the same address" {
  set_time_limit(120s)
  tab = open_first()
  store(tab, [leg(crossing(moor))])
  expect tab.is_visible("3 of 3 stars") and tab.address() == "/?expedition=1"
  tab.click("Bogs")
  tab.click("Expedition 1")
  expect tally(tab) == "27 0 15 2"
}

test "New expedition finds the only one that can begin, and then says that none can" {
  set_time_limit(240s)
  tab = open_first()
  dug = List.filled_by(9999, index => probed(:moss, index + 1))
  store(tab, dug.filter(entry => entry.dig.number != 77))
  tab.click("Bogs")
  tab.click("New expedition")
  expect tab.address() == "/?expedition=77" and place(tab) == "Sedge Moor, bog 77"
  walk_to(tab, 1, 1)
  tab.click("Bogs")
  tab.click("New expedition")
  expect tab.has_text(css(".toast"), "No expedition can begin")
}

test "an expedition goes on to its next bog even if nothing more can be saved" {
  set_time_limit(240s)
  tab = open_first()
  tab.set_storage_full(true)
  cross(tab, moor)
  tab.click("On to Alder Fen")
  for far in [1, 2] { press_at(tab, far, far, "p") }
  expect tally(tab) == "25 2 15 2"
}

test "an expedition outlasts a save that can't be read, and its next move puts it all back" {
  set_time_limit(120s)
  tab = open_first()
  store(tab, [leg(crossing(moor, probes(3)))])
  visit(tab, "/")
  press_at(tab, 1, 1, "p")
  tab.store(:local, "logbook", "[peat")
  press_at(tab, 2, 2, "p")
  tab.reload()
  expect tally(tab) == "22 2 15 2"
}

test "a leg whose saved score is damaged is scored again from its moves" {
  set_time_limit(240s)
  damaged = each(
    none,
    some(Score { probes: 13, par: 8, boots_left: 2 }),
    some(Score { probes: 3, par: -1, boots_left: 2 }),
  )
  tab = open_bog("/")
  store(tab, [Entry { ..leg(crossing(moor, probes(3))), score: damaged }])
  tab.click("On to Alder Fen")
  expect tally(tab) == "24 0 15 2"
}
