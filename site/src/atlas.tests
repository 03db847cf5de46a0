import test_tabs { css, wait }
import ./driver { click, drag, lose_both_boots, message, open_sample, tally }
import ./rules/helpers { at }

with test_tabs

test "leaving in the middle of a walk starts afresh, and the old dig can be taken up again" {
  set_time_limit(120s)
  tab = open_sample()
  click(tab, at(2, 2))
  drag(tab, [at(0, 0), at(4, 4)])
  tab.click("Walk")
  tab.click("Bogs")
  tab.click(css(".sites button:last-child"))
  wait(3s)
  expect tab.address().starts_with("/?site=forest&bog=")
  expect tab.has_text(css(".lore"), "at least 1 cell.")
  expect tally(tab).starts_with("0 ") and message(tab).starts_with("The first timber")

  tab.click("Bogs")
  expect tab.texts(css("tbody td")) == ["Sedge Moor 542", "1", "", "Under way", ""]
  tab.click("Sedge Moor 542")
  expect tally(tab) == "1 8 2" and not tab.is_visible(css(".atlas"))
}

test "a finished dig is logged and can be shared, and Back shows it still finished" {
  set_time_limit(120s)
  tab = open_sample()
  tab.click("Bogs")
  expect tab.is_visible("No digs yet.")
  tab.click("Close")
  lose_both_boots(tab)

  tab.click("Copy a challenge")
  copied = tab.copied() else ""
  expect copied.starts_with("Sedge Moor took both my boots. Try the same bog: http")
  expect copied.ends_with("/?site=moor&bog=542")
  tab.click("Another bog")
  expect tab.is_visible("Walk")
  tab.back()
  expect tally(tab) == "0 8 0" and not tab.is_visible("Walk")
  tab.click("Bogs")
  expect tab.texts(css("tbody td")) == ["Sedge Moor 542", "0", "8", "", ""]
  expect tab.name_of(css("tbody .rating")) == "0 stars"
}
