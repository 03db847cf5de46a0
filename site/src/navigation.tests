import test_tabs { wait }
import ./driver { click, message, open_bog, open_sample, place, store, visit_crossed }
import ./rules/entries { crossing }
import ./rules/helpers { at }
import ./rules/logbook { Entry }
import ./rules/surveyor

with test_tabs

test "an address that names no bog leads to the latest, or else the first" {
  set_time_limit(120s)
  tab = open_sample()
  tab.visit("/?site=moon&bog=0")
  expect tab.address() == "/?site=moor&bog=1"
  tab.visit("/?site=fen&bog=7")
  wait(2s)
  click(tab, at(2, 2))
  tab.visit("/")
  expect tab.address() == "/?site=fen&bog=7" and tab.is_visible("Alder Fen, bog 7")
}

test "a link may have a leading zero, and parts that mean nothing here" {
  set_time_limit(120s)
  tab = open_bog("/?site=fen&bog=05&from=friend")
  expect place(tab) == "Alder Fen, bog 5"
  expect message(tab)
    == "The first timber shows at your feet, and runs north. Pick a cell ahead to probe."
}

test "a link with a slip in it says so, and opens what a bare address would" {
  set_time_limit(240s)
  slips = ["/?site=fen&bog=5.", "/?site=fen&bog=10000", "/?site=fenn&bog=5", "/?site=fen"]
  tab = open_bog("/?site=moss&bog=7")
  for slip in slips {
    tab.visit(slip)
    expect message(tab)
      == "There's no such bog. The first timber shows at your feet, and runs north. Pick a cell ahead to probe."
    expect tab.address() == "/?site=moor&bog=1"
  }

  tab.visit("/?site=fen&bog=2")
  wait(2s)
  click(tab, at(1, 1))
  for slip in slips {
    tab.visit(slip)
    expect message(tab) == "There's no such bog. You're back where you left off."
    expect tab.address() == "/?site=fen&bog=2"
  }

  tab.visit("/?from=friend")
  expect message(tab) == "You're back where you left off." and tab.address() == "/?site=fen&bog=2"
}

test "whatever is wrong with a link, and whatever opens instead, the page says so first" {
  set_time_limit(240s)
  dig = Dig { site: :moor, number: 2 }
  tab = open_bog("/?site=moss&bog=7")

  // These open a finale, and an expedition's next bog.
  store(tab, [Entry { ..crossing(dig), is_leg: each(false, true) }])
  tab.visit("/")
  (address, words) = (tab.address(), message(tab))
  for query in [
    "bog=5",
    "site",
    "site=&bog=",
    "site=Fen&bog=5",
    "site=fen&bog=0",
    "site=fen&amp;bog=5",
    "bog=5%",
    "site=%ff",
    "site=fen&bog=99999999999999999999",
    "expedition=5.&site=fen&bog=5",
    "expedition=%&site=fenn",
  ] {
    tab.visit("/?{query}")
    wait(1s)
    noun = if query.starts_with("expedition") { "expedition" } else { "bog" }
    expect (query, message(tab)) == (query, "There's no such {noun}. {words}")
    expect tab.address() == address
  }
}

// The bogs are pinned by tests that run as native code, and the page runs as JavaScript.
test "a link leads the browser to the road and the par that are pinned" {
  set_time_limit(120s)
  tab = open_sample()
  for site in Site.all {
    dig = Dig { site, number: 9999 }
    visit_crossed(tab, dig)
    expect message(tab).starts_with("Across in 0 probes, {surveyor.par(dig)} under par.")
  }
}
