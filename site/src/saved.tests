import test_tabs { wait }
import ./driver { click, drag, message, open_bog, open_sample, store, tally, visit_crossed, walk }
import ./rules/entries { crossing }
import ./rules/helpers { at }
import ./rules/surveyor

with test_tabs

test "a reload gives back neither probes nor boots, and the bog answers as it did" {
  set_time_limit(120s)
  tab = open_sample()
  drag(tab, [at(0, 0), at(4, 4)])
  walk(tab)
  click(tab, at(5, 5), from: at(3, 3))
  answer = message(tab)
  tab.reload()
  wait(2s)
  expect message(tab) == "You're back where you left off."
  click(tab, at(5, 5), from: at(3, 3))
  expect message(tab) == "Same as before. {answer}" and tally(tab) == "1 8 1"
}

test "an address that names no bog leads to the latest, or else the first" {
  set_time_limit(120s)
  tab = open_sample()
  tab.visit("/?site=moon&bog=0")
  expect tab.address() == "/?site=moor&bog=1"
  tab.visit("/?site=fen&bog=7")
  wait(2s)
  click(tab, at(2, 2))
  tab.visit("/")
  expect tab.address() == "/?site=fen&bog=7" and tab.is_visible("Alder Fen, bog 7")
}

test "a link may have a leading zero, and parts that mean nothing here" {
  set_time_limit(120s)
  tab = open_bog("/?site=fen&bog=05&from=friend")
  expect driver.place(tab) == "Alder Fen, bog 5"
  expect message(tab)
    == "The first timber shows at your feet, and runs north. Pick a cell ahead to probe."
}

test "a link with a slip in it says so, and opens what a bare address would" {
  set_time_limit(240s)
  slips = ["/?site=fen&bog=5.", "/?site=fen&bog=10000", "/?site=fenn&bog=5", "/?site=fen"]
  tab = open_bog("/?site=moss&bog=7")
  for slip in slips {
    tab.visit(slip)
    expect message(tab)
      == "There's no such bog. The first timber shows at your feet, and runs north. Pick a cell ahead to probe."
    expect tab.address() == "/?site=moor&bog=1"
  }

  tab.visit("/?site=fen&bog=2")
  wait(2s)
  click(tab, at(1, 1))
  for slip in slips {
    tab.visit(slip)
    expect message(tab) == "There's no such bog. You're back where you left off."
    expect tab.address() == "/?site=fen&bog=2"
  }

  tab.visit("/?from=friend")
  expect message(tab) == "You're back where you left off." and tab.address() == "/?site=fen&bog=2"
}

test "whatever is wrong with a link, and whatever opens instead, the page says so first" {
  set_time_limit(240s)
  dig = Dig { site: :moor, number: 2 }
  tab = open_bog("/?site=moss&bog=7")

  // These open a finale, and an expedition's next bog.
  store(tab, [Entry { ..crossing(dig), is_leg: each(false, true) }])
  tab.visit("/")
  (address, words) = (tab.address(), message(tab))
  for query in [
    "bog=5",
    "site",
    "site=&bog=",
    "site=Fen&bog=5",
    "site=fen&bog=0",
    "site=fen&amp;bog=5",
    "bog=5%",
    "site=%ff",
    "site=fen&bog=99999999999999999999",
    "expedition=5.&site=fen&bog=5",
    "expedition=%&site=fenn",
  ] {
    tab.visit("/?{query}")
    wait(1s)
    noun = if query.starts_with("expedition") { "expedition" } else { "bog" }
    expect (query, message(tab)) == (query, "There's no such {noun}. {words}")
    expect tab.address() == address
  }
}

test "two tabs on one bog share one dig, even while one of them is walking" {
  set_time_limit(120s)
  (first, second) = (open_sample(), open_sample())
  click(first, at(3, 3))
  click(second, at(4, 4))
  drag(first, [at(0, 0), at(3, 3)])
  first.click("Walk")
  click(second, at(3, 2), from: at(1, 1))
  wait(2s)
  expect tally(first) == "3 8 2" and tally(second) == "3 8 2"
}

test "the game goes on if what's saved is damaged, or nothing more can be saved" {
  set_time_limit(120s)
  tab = open_sample()
  tab.store(:local, "logbook", "[peat")
  tab.reload()
  wait(2s)
  click(tab, at(3, 3))
  tab.set_storage_full(true)
  click(tab, at(2, 2))
  click(tab, at(1, 1))
  expect tally(tab) == "3 8 2"
}

// This is what people's browsers hold, so it's written out and not made by today's code.
const first_moves = `{"probe":[3,4]},{"step":"north"},{"step":"north_west"}`

fn sample_logbook(moves: Str) -> Text {
  `{"entries":[{"dig":{"site":"moor","number":542},"moves":[` + moves + `]}]}`
}

test "a dig that an earlier version saved is resumed, and added to" {
  set_time_limit(120s)
  tab = open_sample()
  tab.store(:local, "logbook", sample_logbook(first_moves))
  tab.reload()
  wait(2s)
  expect tally(tab) == "1 8 1"
  click(tab, at(5, 5), from: at(1, 1))
  expect tab.stored(:local, "logbook") == sample_logbook(first_moves + `,{"probe":[5,5]}`)
}

test "a tab that missed another's moves takes them up, and gives back neither probe nor boot" {
  set_time_limit(120s)
  tab = open_sample()
  tab.store(:local, "logbook", sample_logbook(first_moves), is_heard: false)
  if each(true, false) {
    click(tab, at(2, 2))
  } else {
    drag(tab, [at(0, 0), at(3, 3)])
    tab.click("Walk")
  }

  wait(3s)
  expect tab.stored(:local, "logbook") == sample_logbook(first_moves)
  expect tally(tab) == "1 8 1" and message(tab) == "You're back where you left off."
}

test "a dig that can't be read costs no other dig, and its text is put aside" {
  set_time_limit(120s)
  tab = open_sample()
  unknown = `{"dig":{"site":"heath","number":7},"moves":[]}`
  text = sample_logbook(first_moves).replace(`"entries":[`, `"entries":[` + unknown + ",")
  tab.store(:local, "logbook", text)
  tab.reload()
  wait(2s)
  expect tally(tab) == "1 8 1"
  click(tab, at(5, 5), from: at(1, 1))
  expect tab.stored(:local, "logbook") == sample_logbook(first_moves + `,{"probe":[5,5]}`)
  expect tab.stored_keys(:local).any(name => tab.stored(:local, name) == text)
}

// A browser has no lock, so a tab on another bog can save over moves that it never saw.
test "a save from another bog that lacks this dig gives back neither probe nor boot" {
  set_time_limit(120s)
  tab = open_sample()
  tab.store(:local, "logbook", sample_logbook(first_moves))
  expect tally(tab) == "1 8 1"
  other = `{"dig":{"site":"fen","number":7},"moves":[{"step":"north"}]}`
  tab.store(:local, "logbook", `{"entries":[` + other + `]}`)
  expect tally(tab) == "1 8 1"
  tab.reload()
  expect tally(tab) == "1 8 1" and (tab.stored(:local, "logbook") else "").contains(other)
}

// What the logbook is overwritten with, and then the moves and the tally that should stand.
fn overwrites() -> List<(Text?, Text, Text)> {
  (behind, ahead) = (`{"probe":[3,4]}`, first_moves + `,{"probe":[2,2]}`)
  parted = behind + `,{"probe":[1,1]}`
  [
    (none, first_moves, "1 8 1"),
    (sample_logbook(""), first_moves, "1 8 1"),
    (sample_logbook(behind), first_moves, "1 8 1"),
    (sample_logbook(ahead), ahead, "2 8 1"),
    (sample_logbook(parted), parted, "2 8 2"),
  ]
}

test "whatever is saved over a dig, its tab gives up a move only for a different one" {
  set_time_limit(240s)
  (written, moves, figures) = overwrites()[each(0..overwrites().size)]
  tab = open_sample()
  tab.store(:local, "logbook", sample_logbook(first_moves))
  tab.store(:local, "logbook", written)
  expect tally(tab) == figures
  expect tab.stored(:local, "logbook") == sample_logbook(moves)
}

// A newer version may have written such text, so it's left alone until there's a move to save.
test "a dig outlasts a save that can't be read, and its next move puts it all back" {
  set_time_limit(120s)
  tab = open_sample()
  tab.store(:local, "logbook", sample_logbook(first_moves))
  tab.store(:local, "logbook", "[peat")
  wait(2s)
  expect tally(tab) == "1 8 1" and tab.stored(:local, "logbook") == "[peat"
  click(tab, at(5, 5), from: at(1, 1))
  expect tab.stored(:local, "logbook") == sample_logbook(first_moves + `,{"probe":[5,5]}`)
}

// The bogs are pinned by tests that run as native code, and the page runs as JavaScript.
test "a link leads the browser to the road and the par that are pinned" {
  set_time_limit(120s)
  tab = open_sample()
  for site in Site.all {
    dig = Dig { site, number: 9999 }
    visit_crossed(tab, dig)
    expect message(tab).starts_with("Across in 0 probes, {surveyor.par(dig)} under par.")
  }
}
