// Removing rows from Bogs, as it's done on the page.
import test_tabs { BrowserTab, css, wait }
import ./driver {
  cross, listed, open_bog, place, press_at, removable, rows, store, tally, visit, walk_to,
}
import ./rules/entries { completed, crossing, leg, probed }
import ./rules/logbook { Entry, Move }
import ./rules/score { Score }
import ./rules/sites { Dig }

with test_tabs

fn probe_in(tab: BrowserTab, address: Str) {
  visit(tab, address)
  press_at(tab, 1, 1, "p")
}

fn remove(tab: BrowserTab, name: Str) {
  tab.click("Remove {name}")
  expect tab.is_visible("Remove {name}?")
  tab.click("Remove")
}

test "a row goes only after a yes, and stays gone after a reload and in another tab" {
  set_time_limit(240s)
  tab = open_bog("/")
  for site in ["moor", "fen", "moss"] { probe_in(tab, "/?site={site}&bog=2") }
  second = open_bog("/?site=moss&bog=2")
  for either in [tab, second] { either.click("Bogs") }
  all = rows(tab)
  expect all == ["Curlew Moss 2", "Alder Fen 2", "Sedge Moor 2"] and removable(tab) == all[1..]
  for uses_escape in [false, true] {
    tab.click("Remove Alder Fen 2")
    expect tab.is_visible("Remove Alder Fen 2?")
    if uses_escape { tab.press("escape") } else { tab.click("Keep") }
    expect not tab.is_visible("Remove Alder Fen 2?") and rows(tab) == all
  }

  remove(tab, "Alder Fen 2")
  left: List<Text> = ["Curlew Moss 2, 1, , Under way", "Sedge Moor 2, 1, , Under way"]
  expect listed(tab) == left and listed(second) == left
  tab.reload()
  tab.click("Bogs")
  expect listed(tab) == left
}

const dig_warning = "It's finished, so this can't be undone."
const expedition_warning = "Its bogs' rows go with it. It's finished, so this can't be undone."
const bogs_warning = "Its bogs' rows go with it, and a finished bog's can't come back."

// All that the question says, or nothing if none is being asked.
fn question(tab: BrowserTab) -> Text { tab.texts(css("dialog:not(.atlas) :is(h2, p)")).join(" ") }

test "the question says what can't come back, and Keep changes nothing" {
  set_time_limit(240s)
  tab = open_bog("/?site=moor&bog=4")
  store(tab, [probed(:fen, 3), leg(crossing(Dig { site: :moor, number: 2 }))] + completed(1))
  tab.click("Bogs")
  all = listed(tab)
  for (name, words) in [
    ("Expedition 1", "Remove Expedition 1? {expedition_warning}"),
    ("Expedition 2", "Remove Expedition 2? {bogs_warning}"),
    ("Sedge Moor 2", "Remove Sedge Moor 2? {dig_warning}"),
    ("Alder Fen 3", "Remove Alder Fen 3?"),
  ] {
    tab.click("Remove {name}")
    expect question(tab) == words
    tab.click("Keep")
    expect listed(tab) == all and tab.stored(:local, "removed") is none
  }
}

// Each row, with the logbook as it's asked about, and as another tab has it by the time of the yes.
fn histories() -> List<(Text, List<Entry>, List<Entry>)> {
  single = probed(:moor, 1)
  crossed = crossing(single.dig, single.moves)
  lost = Entry {
    ..single,
    moves: single.moves + [Move.step(:north_west), :step(:north_east)],
    score: Score { probes: 1, par: 8, boots_left: 0 },
  }

  onward: List<Entry> = [leg(probed(:fen, 1)), leg(crossed)]
  [
    ("Sedge Moor 1", [single], [single]),
    ("Sedge Moor 1", [single], [crossed]),
    ("Sedge Moor 1", [single], [lost]),
    ("Sedge Moor 1", [leg(single)], onward),
    ("Alder Fen 1", onward, onward),
    ("Expedition 1", [leg(single)], onward),
    ("Expedition 1", [leg(single)], [leg(lost)]),
    ("Expedition 1", onward, completed(1)[..3] + [leg(crossed)]),
  ]
}

test "a row that no move can bring back goes only after a question that said so" {
  set_time_limit(480s)
  (name, asked, answered) = histories()[each(0..histories().size)]
  tab = open_bog("/?site=moor&bog=3")
  store(tab, asked)
  tab.click("Bogs")
  tab.click("Remove {name}")
  store(tab, answered, is_heard: each(true, false))
  var agreed = ""
  for _ in 0..2 {
    if question(tab) == "" { break }
    agreed = question(tab)
    wait(1s)
    tab.click("Remove")
  }

  expect question(tab) == "" and not rows(tab).has(name)
  for entry in answered {
    visit(tab, "/?site={entry.dig.site.name}&bog=1")
    press_at(tab, 2, 2, "p")
  }

  tab.click("Bogs")
  expect agreed.contains("this can't be undone") == not rows(tab).has(name)
  for other in answered.map(entry => "{entry.dig.site.title} 1") {
    if other != name and not rows(tab).has(other) {
      expect agreed.ends_with(expedition_warning) or agreed.ends_with(bogs_warning)
    }
  }
}

test "a double press can't answer a question that's asked again, and Keep still keeps the row" {
  set_time_limit(120s)
  tab = open_bog("/?site=moor&bog=3")
  dig = Dig { site: :moor, number: 1 }
  store(tab, [probed(:moor, 1)])
  tab.click("Bogs")
  tab.click("Remove Sedge Moor 1")
  store(tab, [crossing(dig, [:probe(1, 1)])])
  wait(1s)
  if each(true, false) {
    tab.double_click("Remove")
  } else {
    tab.press_in("Remove", "enter")
    expect tab.is_focused("Keep")
  }

  expect question(tab) == "Remove Sedge Moor 1? {dig_warning}"
  wait(1s)
  tab.click("Keep")
  expect question(tab) == "" and rows(tab) == ["Sedge Moor 1"]
}

test "a removed dig's stars leave its site's card" {
  set_time_limit(240s)
  tab = open_bog("/?site=moor&bog=2")
  cross(tab, Dig { site: :moor, number: 2 })
  visit(tab, "/?site=moor&bog=1")
  walk_to(tab, 4, 4)
  cross(tab, Dig { site: :moor, number: 1 }, from: 3)
  tab.click("Bogs")
  card = css(".sites button:first-child .rating")
  expect tab.name_of(card) == "3 stars"
  remove(tab, "Sedge Moor 2")
  expect tab.name_of(card) == "2 stars"
}

test "a removed expedition takes its bogs and their stars, and is no longer the best" {
  set_time_limit(240s)
  tab = open_bog("/?site=moor&bog=3")
  store(tab, completed(2) + completed(1))
  tab.click("Bogs")
  expect tab.texts(css(".best"))
    == ["Your best is expedition 2, with 83 probes to spare and 12 of 12 stars."]
  remove(tab, "Expedition 2")
  expect rows(tab)
    == ["Expedition 1", "Drowned Forest 1", "Curlew Moss 1", "Alder Fen 1", "Sedge Moor 1"]
  expect tab.texts(css(".best"))
    == ["Your best is expedition 1, with 69 probes to spare and 12 of 12 stars."]
  expect tab.count(css(".sites .earned")) == 12
  remove(tab, "Expedition 1")
  expect rows(tab).is_empty() and tab.is_visible("No digs yet.")
  expect not tab.is_visible(css(".best")) and tab.count(css(".sites .earned")) == 0
}

test "an address that names nothing goes by the digs that are still listed" {
  set_time_limit(240s)
  tab = open_bog("/")
  for site in ["fen", "moss"] { probe_in(tab, "/?site={site}&bog=2") }
  for (name, address, probes) in [
    ("Curlew Moss 2", "/?site=fen&bog=2", "1 "),
    ("Alder Fen 2", "/?site=moor&bog=1", "0 "),
  ] {
    tab.visit("/?site=forest&bog=3")
    tab.click("Bogs")
    remove(tab, name)
    tab.visit("/")
    expect tab.address() == address and tally(tab).starts_with(probes)
  }
}

test "the showing expedition can't be removed, and a bog that it freed outlasts it" {
  set_time_limit(240s)
  tab = open_bog("/?expedition=1")
  cross(tab, Dig { site: :moor, number: 1 })
  tab.click("On to Alder Fen")
  for (nw, ne) in [(1, 1), (1, 0), (0, 1)] { walk_to(tab, nw, ne) }
  tab.click("Bogs")
  own = rows(tab)
  expect own == ["Expedition 1", "Alder Fen 1", "Sedge Moor 1"] and removable(tab).is_empty()

  probe_in(tab, "/?site=moss&bog=1")
  tab.click("Bogs")
  expect removable(tab) == own
  tab.visit("/?site=moor&bog=1")
  tab.click("Bogs")
  expect removable(tab) == ["Curlew Moss 1"]

  tab.visit("/?site=moor&bog=3")
  tab.click("Bogs")
  remove(tab, "Expedition 1")
  expect listed(tab) == ["Curlew Moss 1, 1, , Under way"]
}

test "when a page of either list is emptied, the page before it shows" {
  set_time_limit(240s)
  (is_leg, noun, list) = each((false, "Sedge Moor", "digs"), (true, "Expedition", "expeditions"))
  tab = open_bog("/?site=fen&bog=99")
  store(tab, List.filled_by(26, index => Entry { ..probed(:moor, index + 1), is_leg }))
  tab.click("Bogs")
  names = css(".{list} tbody a")
  first_page = tab.texts(names)
  expect first_page == List.filled_by(25, index => "{noun} {index + 1}")
  tab.click(css(".{list} [aria-label='Next page']"))
  expect tab.texts(names) == ["{noun} 26"]
  remove(tab, "{noun} 26")
  expect tab.texts(names) == first_page
}

test "a removed dig isn't started over, and only a new probe or step lists it again" {
  set_time_limit(240s)
  tab = open_bog("/?site=moor&bog=3")
  store(tab, [probed(:moss, 2), probed(:fen, 2)])
  playing = open_bog("/?site=fen&bog=2")
  tab.click("Bogs")
  remove(tab, "Alder Fen 2")
  visit(playing, "/?expedition=2")
  expect playing.has_text(css(".message"), "That expedition can't begin: Alder Fen 2 has been dug.")
  probe_in(playing, "/?site=fen&bog=2")
  press_at(playing, 5, 5, "p")
  expect tally(playing).starts_with("1 ") and rows(tab) == ["Curlew Moss 2"]

  probes = each(1, 2)
  if probes == 2 { press_at(playing, 2, 2, "p") } else { walk_to(playing, 1, 1) }
  expect listed(tab) == ["Alder Fen 2, {probes}, , Under way", "Curlew Moss 2, 1, , Under way"]
}

test "a removed expedition keeps its stock, and a move in a tab that shows it lists it again" {
  set_time_limit(240s)
  tab = open_bog("/?site=moor&bog=3")
  moor = leg(crossing(Dig { site: :moor, number: 1 }))
  store(tab, [leg(probed(:fen, 1)), moor])
  playing = open_bog("/?site=moss&bog=1")
  tab.click("Bogs")
  remove(tab, "Expedition 1")
  expect rows(tab).is_empty() and tab.is_focused(css(".expeditions"))
  expect place(playing) == "Alder Fen, bog 1" and tally(playing) == "26 1 15 2"
  press_at(playing, 2, 2, "p")
  expect listed(tab) == ["Expedition 1, Under way, 3 of 12, ", "Alder Fen 1, 2, , Under way"]
}

test "a tab that puts back its dig, or mends its score, doesn't list it again" {
  set_time_limit(240s)
  tab = open_bog("/?site=moor&bog=3")
  moor = leg(crossing(Dig { site: :moor, number: 1 }))
  store(tab, [moor])
  _ = open_bog("/?site=moor&bog=1")
  tab.click("Bogs")
  remove(tab, "Expedition 1")
  saved = tab.stored(:local, "logbook")
  store(tab, if each(true, false) { [] } else { [Entry { ..moor, score: none }] })
  expect tab.stored(:local, "logbook") == saved and rows(tab).is_empty()
}

test "a tab that missed another's moves and removals undoes neither" {
  set_time_limit(240s)
  tab = open_bog("/?site=moor&bog=3")
  begun: List<Entry> = [leg(crossing(Dig { site: :moor, number: 1 })), probed(:moss, 2)]
  store(tab, begun)
  tab.click("Bogs")
  store(tab, [leg(probed(:fen, 1))] + begun, is_heard: false)
  removal = `{"digs":[{"site":"moss","number":2}],"expeditions":[]}`
  tab.store(:local, "removed", removal, is_heard: false)
  saved = tab.stored(:local, "logbook")
  remove(tab, "Expedition 1")
  expect rows(tab).is_empty() and tab.stored(:local, "logbook") == saved
}

test "removing a row costs no dig, even if the save is full or can't be read" {
  set_time_limit(240s)
  tab = open_bog("/?site=moor&bog=3")
  store(tab, [probed(:moss, 2), probed(:fen, 2)])
  is_full = each(true, false)
  tab.set_storage_full(is_full)
  press_at(tab, 1, 1, "p")
  if not is_full { tab.store(:local, "logbook", "[peat") }
  tab.click("Bogs")
  remove(tab, "Alder Fen 2")
  expect rows(tab) == ["Sedge Moor 3", "Curlew Moss 2"]
}

test "a move lists its dig again even if the removal went unheard, and else saves only itself" {
  set_time_limit(120s)
  tab = open_bog("/")
  press_at(tab, 1, 1, "p")
  expect tab.stored_keys(:local) == ["logbook"]
  removal = `{"digs":[{"site":"moor","number":1}],"expeditions":[]}`
  tab.store(:local, "removed", removal, is_heard: false)
  press_at(tab, 2, 2, "p")
  tab.reload()
  tab.click("Bogs")
  expect listed(tab) == ["Sedge Moor 1, 2, , Under way"]
}

test "the row that was asked about is the one that goes, though another tab moves it meanwhile" {
  set_time_limit(120s)
  tab = open_bog("/?site=moor&bog=3")
  store(tab, [probed(:moss, 2), probed(:fen, 2)])
  tab.click("Bogs")
  tab.click("Remove Alder Fen 2")
  store(tab, [probed(:forest, 2), probed(:moss, 2), probed(:fen, 2)])
  tab.click("Remove")
  expect rows(tab) == ["Drowned Forest 2", "Curlew Moss 2"]
}

test "the keys start on Keep, and stay with the list once a row has gone" {
  set_time_limit(120s)
  tab = open_bog("/?site=moor&bog=3")
  store(tab, [probed(:moss, 2), probed(:fen, 2)])
  tab.click("Bogs")
  tab.press_in("Remove Alder Fen 2", "enter")
  expect tab.is_focused("Keep")
  tab.press("enter")
  expect tab.is_focused("Remove Alder Fen 2")
  tab.press("enter")
  tab.press_in("Remove", "enter")
  expect rows(tab) == ["Curlew Moss 2"] and tab.count(css(".digs:focus-within")) == 1
  tab.press("p")
  tab.press("escape")
  expect not tab.is_visible(css(".atlas")) and tally(tab).starts_with("0 ")
}

test "a double click neither answers the question that it asks, nor reaches Bogs behind it" {
  set_time_limit(240s)
  tab = open_bog("/?site=moor&bog=99")
  tab.resize(360, 740)
  store(tab, List.filled_by(25, index => probed(:fen, index + 1)))
  tab.click("Bogs")

  // The row's button is scrolled to where the question's will be.
  tab.click("Remove Alder Fen 2")
  answer = tab.bounding_box("Remove")
  tab.click("Keep")
  tab.scroll_by(css(".atlas"), 0.0, tab.bounding_box("Remove Alder Fen 2").y - answer.y)
  wait(1s)
  expect tab.bounding_box("Remove Alder Fen 2").overlaps(answer)
  tab.double_click("Remove Alder Fen 2")
  expect tab.is_visible("Remove Alder Fen 2?") and rows(tab).size == 25
  wait(1s)
  tab.double_click("Remove")
  expect rows(tab).size == 24 and tab.count(css("dialog")) == 1

  // This time a site's card is behind the question.
  tab.click("Remove Alder Fen 1")
  tab.click("Keep")
  tab.scroll_by(css(".atlas"), 0.0, -2000.0)
  wait(1s)
  tab.click("Remove Alder Fen 1")
  tab.double_click("Keep")
  expect rows(tab).size == 24 and place(tab) == "Sedge Moor, bog 99"
}

test "a move that the logbook refuses doesn't list its dig again" {
  set_time_limit(120s)
  tab = open_bog("/?site=fen&bog=2")
  tab.store(:local, "removed", `{"digs":[{"site":"fen","number":2}],"expeditions":[]}`)
  store(tab, [probed(:moss, 2), probed(:fen, 2)], is_heard: false)
  press_at(tab, 2, 2, "p")
  tab.click("Bogs")
  expect tally(tab).starts_with("1 ") and rows(tab) == ["Curlew Moss 2"]
}

test "every row is listed if what says which were removed can't be read" {
  set_time_limit(120s)
  tab = open_bog("/?site=moor&bog=3")
  store(tab, [probed(:moss, 2), probed(:fen, 2)])
  tab.store(:local, "removed", "[peat")
  tab.reload()
  tab.click("Bogs")
  expect rows(tab) == ["Curlew Moss 2", "Alder Fen 2"]
  remove(tab, "Curlew Moss 2")
  expect rows(tab) == ["Alder Fen 2"]
}
