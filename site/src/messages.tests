// Whether the page has room for what it says.
import test_tabs { BrowserTab, css, wait }
import ./driver { message, open_bog, press_at }

with test_tabs

// It's all within its box and the window, and clear of the bog and of every button.
fn shows_whole(tab: BrowserTab, width: Int, height: Int) -> Bool {
  (words, frame) = (tab.bounding_box(css(".message span")), tab.bounding_box(css(".message")))
  words.y >= max(frame.y, 0.0) - 0.5
    and words.y + words.height <= min(frame.y + frame.height, F64(height)) + 0.5
    and words.x + words.width <= F64(width)
    and not tab.bounding_boxes(css("#bog, button")).any(box => box.overlaps(words))
}

test "a long reading shows whole on a phone, either way up, and leaves the bog where it was" {
  set_time_limit(240s)
  (width, height) = each((360, 740), (915, 412))
  tab = open_bog("/?site=fen&bog=15")
  tab.resize(width, height)
  wait(1s)
  bog = tab.bounding_box(css("#bog"))
  for (far, key) in [(2, "p"), (4, "p"), (4, "m"), (3, "p")] { press_at(tab, far, far, key) }
  expect message(tab)
    == "Wood at 158 cm. The grain bends from north to north-west. It's the road. So the find 2 north of you is road. So the find 4 north of you is a stump. 1 stake comes up."
  expect shows_whole(tab, width, height) and tab.bounding_box(css("#bog")) == bog
}
