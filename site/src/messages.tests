// Whether the page has room for what it says.
import test_tabs { BoundingBox, BrowserTab, css, open_blank_tab, wait }
import ./driver { message, open_bog, press_at, store, visit }
import ./rules/entries { completed, crossing, probed }
import ./rules/logbook { Entry }

with test_tabs

// It's all within its box and the window, and clear of the bog and of every button.
fn shows_whole(tab: BrowserTab, width: Int, height: Int) -> Bool {
  (words, frame) = (tab.bounding_box(css(".message span")), tab.bounding_box(css(".message")))
  words.y >= max(frame.y, 0.0) - 0.5
    and words.y + words.height <= min(frame.y + frame.height, F64(height)) + 0.5
    and words.x + words.width <= F64(width)
    and not tab.bounding_boxes(css("#bog, button")).any(box => box.overlaps(words))
}

test "a long reading shows whole on a phone, either way up, and leaves the bog where it was" {
  set_time_limit(240s)
  (width, height) = each((360, 740), (915, 412))
  tab = open_bog("/?site=fen&bog=15")
  tab.resize(width, height)
  wait(1s)
  bog = tab.bounding_box(css("#bog"))
  for (far, key) in [(2, "p"), (4, "p"), (4, "m"), (3, "p")] { press_at(tab, far, far, key) }
  expect message(tab)
    == "Wood at 158 cm. The grain bends from north to north-west. It's the road. So the find 2 north of you is road. So the find 4 north of you is a stump. 1 stake comes up."
  expect shows_whole(tab, width, height) and tab.bounding_box(css("#bog")) == bog
}

// The longest message of each kind. The last two have a finale's buttons beside them.
type Longest = reading | reading_in_a_leg | arrival | expedition_end | crossing

// This was as long as any reading in 20,000 digs that were played at random.
const longest_reading = "Wood at 125 cm. The grain bends from north to north-west. It's the road. So the find 2 north, 2 north-east of you is a stump. So the find 3 north, 1 north-west of you is road. 1 stake comes up."

fn bring_about(tab: BrowserTab, longest: Longest) {
  legs = completed(6326)
  played: List<Entry> = match longest {
    :reading => []
    :reading_in_a_leg | :arrival => legs[1..]
    :expedition_end => legs
    :crossing => [crossing(legs[1].dig)]
  }

  store(tab, played + [probed(:forest, 9999)])
  if longest is :reading | :reading_in_a_leg {
    visit(tab, "/?site=forest&bog=6326")
    for (nw, ne, key) in [(2, 4, "p"), (4, 3, "p"), (2, 2, "m"), (2, 4, "m"), (3, 3, "p")] {
      press_at(tab, nw, ne, key)
    }

    expect message(tab) == longest_reading
  } else {
    visit(tab, "/?expedition=9999")
    expect message(tab)
      .starts_with("That expedition can't begin: Drowned Forest 9999 has been dug.")
  }
}

const phones = [(360, 740), (915, 412)]

// The least that README.md allows, and then the tightest corners of each layout.
const other_windows = [
  (320, 568), (740, 360), (545, 568), (660, 481), (897, 481), (1024, 768), (1279, 480), (1280, 481),
]

test "the longest messages show whole in every layout, and move neither the bog nor a button" {
  set_time_limit(240s)
  tab = open_blank_tab()
  if each(false, true) { tab.add_touch_screen() }
  tab.set_frame_rate(2)
  visit(tab, "/")
  bring_about(tab, each(Longest.all))
  windows = phones.list() + other_windows.list()
  var places = List<List<BoundingBox>>()
  for (width, height) in windows {
    tab.resize(width, height)
    expect shows_whole(tab, width, height)
    boxes = tab.bounding_boxes(css("#bog, .tools"))
    expect boxes.all(box => box.y + box.height <= F64(height))
    places.push(boxes)

    // These have a line to spare, for a wider font or a slightly longer message.
    if phones.has((width, height)) {
      words = tab.bounding_box(css(".message span"))
      expect words.height + 21.0 <= tab.bounding_box(css(".message")).height
    }
  }

  long = message(tab)
  tab.reload()
  expect message(tab).size < long.size
  for index, (width, height) in windows {
    tab.resize(width, height)
    expect tab.bounding_boxes(css("#bog, .tools")) == places[index]
  }
}
