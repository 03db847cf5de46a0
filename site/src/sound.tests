import test_tabs
import ./driver { click, open_sample }
import ./rules/helpers { at }

type Silence {}

Silence is Speaker {
  fn play(self, _tone: Tone) {}
}

with test_tabs, Speaker = Silence {}

test "peat squelches and wood knocks, unless the page is muted" {
  set_time_limit(120s)
  tab = open_sample()
  click(tab, at(4, 4))
  expect Speaker.play.calls.size == 2
  click(tab, at(3, 3))
  expect Speaker.play.calls.size == 5
  tab.click("Mute")
  click(tab, at(2, 2))
  expect Speaker.play.calls.size == 5
}
