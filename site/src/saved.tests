import test_tabs { wait }
import ./driver { click, drag, message, open_sample, tally, walk }
import ./rules/helpers { at }

with test_tabs

test "a reload gives back neither probes nor boots, and the bog answers as it did" {
  set_time_limit(120s)
  tab = open_sample()
  drag(tab, [at(0, 0), at(4, 4)])
  walk(tab)
  click(tab, at(5, 5), from: at(3, 3))
  answer = message(tab)
  tab.reload()
  wait(2s)
  expect message(tab) == "You're back where you left off."
  click(tab, at(5, 5), from: at(3, 3))
  expect message(tab) == "Same as before. {answer}" and tally(tab) == "1 8 1"
}

test "two tabs on one bog share one dig, even while one of them is walking" {
  set_time_limit(120s)
  (first, second) = (open_sample(), open_sample())
  click(first, at(3, 3))
  click(second, at(4, 4))
  drag(first, [at(0, 0), at(3, 3)])
  first.click("Walk")
  click(second, at(3, 2), from: at(1, 1))
  wait(2s)
  expect tally(first) == "3 8 2" and tally(second) == "3 8 2"
}

test "the game goes on if what's saved is damaged, or nothing more can be saved" {
  set_time_limit(120s)
  tab = open_sample()
  tab.store(:local, "logbook", "[peat")
  tab.reload()
  wait(2s)
  click(tab, at(3, 3))
  tab.set_storage_full(true)
  click(tab, at(2, 2))
  click(tab, at(1, 1))
  expect tally(tab) == "3 8 2"
}

// This is what people's browsers hold, so it's written out and not made by today's code.
const first_moves = `{"probe":[3,4]},{"step":"north"},{"step":"north_west"}`

fn sample_logbook(moves: Str) -> Text {
  `{"entries":[{"dig":{"site":"moor","number":542},"moves":[` + moves + `]}]}`
}

test "a dig that an earlier version saved is resumed, and added to" {
  set_time_limit(120s)
  tab = open_sample()
  tab.store(:local, "logbook", sample_logbook(first_moves))
  tab.reload()
  wait(2s)
  expect tally(tab) == "1 8 1"
  click(tab, at(5, 5), from: at(1, 1))
  expect tab.stored(:local, "logbook") == sample_logbook(first_moves + `,{"probe":[5,5]}`)
}

test "a tab that missed another's moves takes them up, and gives back neither probe nor boot" {
  set_time_limit(120s)
  tab = open_sample()
  tab.store(:local, "logbook", sample_logbook(first_moves), is_heard: false)
  if each(true, false) {
    click(tab, at(2, 2))
  } else {
    drag(tab, [at(0, 0), at(3, 3)])
    tab.click("Walk")
  }

  wait(3s)
  expect tab.stored(:local, "logbook") == sample_logbook(first_moves)
  expect tally(tab) == "1 8 1" and message(tab) == "You're back where you left off."
}

test "a dig that can't be read costs no other dig, and its text is put aside" {
  set_time_limit(120s)
  tab = open_sample()
  unknown = `{"dig":{"site":"heath","number":7},"moves":[]}`
  text = sample_logbook(first_moves).replace(`"entries":[`, `"entries":[` + unknown + ",")
  tab.store(:local, "logbook", text)
  tab.reload()
  wait(2s)
  expect tally(tab) == "1 8 1"
  click(tab, at(5, 5), from: at(1, 1))
  expect tab.stored(:local, "logbook") == sample_logbook(first_moves + `,{"probe":[5,5]}`)
  expect tab.stored_keys(:local).any(name => tab.stored(:local, name) == text)
}

// A browser has no lock, so a tab on another bog can save over moves that it never saw.
test "a save from another bog that lacks this dig gives back neither probe nor boot" {
  set_time_limit(120s)
  tab = open_sample()
  tab.store(:local, "logbook", sample_logbook(first_moves))
  expect tally(tab) == "1 8 1"
  other = `{"dig":{"site":"fen","number":7},"moves":[{"step":"north"}]}`
  tab.store(:local, "logbook", `{"entries":[` + other + `]}`)
  expect tally(tab) == "1 8 1"
  tab.reload()
  expect tally(tab) == "1 8 1" and (tab.stored(:local, "logbook") else "").contains(other)
}

// What the logbook is overwritten with, and then the moves and the tally that should stand.
fn overwrites() -> List<(Text?, Text, Text)> {
  (behind, ahead) = (`{"probe":[3,4]}`, first_moves + `,{"probe":[2,2]}`)
  parted = behind + `,{"probe":[1,1]}`
  [
    (none, first_moves, "1 8 1"),
    (sample_logbook(""), first_moves, "1 8 1"),
    (sample_logbook(behind), first_moves, "1 8 1"),
    (sample_logbook(ahead), ahead, "2 8 1"),
    (sample_logbook(parted), parted, "2 8 2"),
  ]
}

test "whatever is saved over a dig, its tab gives up a move only for a different one" {
  set_time_limit(240s)
  (written, moves, figures) = overwrites()[each(0..overwrites().size)]
  tab = open_sample()
  tab.store(:local, "logbook", sample_logbook(first_moves))
  tab.store(:local, "logbook", written)
  expect tally(tab) == figures
  expect tab.stored(:local, "logbook") == sample_logbook(moves)
}

// A newer version may have written such text, so it's left alone until there's a move to save.
test "a dig outlasts a save that can't be read, and its next move puts it all back" {
  set_time_limit(120s)
  tab = open_sample()
  tab.store(:local, "logbook", sample_logbook(first_moves))
  tab.store(:local, "logbook", "[peat")
  wait(2s)
  expect tally(tab) == "1 8 1" and tab.stored(:local, "logbook") == "[peat"
  click(tab, at(5, 5), from: at(1, 1))
  expect tab.stored(:local, "logbook") == sample_logbook(first_moves + `,{"probe":[5,5]}`)
}
