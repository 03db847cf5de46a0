import test_tabs { css, wait }
import ./driver { click, cross, message, open_sample }
import ./rules/entries { leg, probed }
import ./rules/helpers { at, sample_dig }

type Silence {}

Silence is Speaker {
  fn play(self, _tone: Tone) {}
  fn hush(self) {}
}

with test_tabs, Speaker = Silence {}

test "peat squelches and wood knocks, unless the page is muted" {
  set_time_limit(120s)
  tab = open_sample()
  click(tab, at(4, 4))
  expect Speaker.play.calls.size == 2
  click(tab, at(3, 3))
  expect Speaker.play.calls.size == 5
  tab.click("Mute")
  click(tab, at(2, 2))
  expect Speaker.play.calls.size == 5
}

test "Mute stops a fanfare that's on its way" {
  set_time_limit(120s)
  tab = open_sample()
  cross(tab, sample_dig)
  expect message(tab).starts_with("Across") and Speaker.hush.calls.size == 0
  expect Speaker.play.calls.any(call => call.args.tone.delay > 3.0)
  tab.click("Mute")
  expect Speaker.hush.calls.size == 1
}

test "however the page is muted, it's silent from then until it's unmuted" {
  set_time_limit(120s)
  is_from_another_tab = each(false, true)
  tab = open_sample()
  for round in 1..=2 {
    before = Speaker.play.calls.size
    click(tab, at(round, round))
    heard = Speaker.play.calls.size
    expect heard > before
    if is_from_another_tab { tab.store(:local, "has-sound", "false") } else { tab.click("Mute") }
    expect Speaker.hush.calls.size == round
    click(tab, at(round, 0))
    expect Speaker.play.calls.size == heard
    tab.click("Unmute")
  }
}

test "a move that comes too late to be saved gives no free reading, even by its sound" {
  set_time_limit(120s)
  tab = driver.open_bog("/?expedition=1")
  driver.store(tab, [leg(probed(:moor, 1, at(1, 0)))], is_heard: false)
  key = each("p", "m")
  always(
    () => tab.count(css(".profile circle")) == 1,
    () => {
      driver.press_at(tab, 1, 1, key)
      tab.press("w")
      wait(1s)
    },
  )

  expect Speaker.play.calls.is_empty() and driver.tally(tab) == "11 1 8 2"
  expect message(tab) == "You're back where you left off."
}
