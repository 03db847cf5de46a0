// Whether everything fits, in each of the layouts that style.css lists.
import test_tabs { BoundingBox, BrowserTab, css, open_blank_tab, wait }
import ./driver {
  click, listed, message, open_bog, open_sample, place, press_at, removable, rows, store, visit,
  visit_crossed,
}
import ./rules/entries { completed, crossing, leg, probed }
import ./rules/helpers { at }
import ./rules/logbook { Entry, Move }
import ./rules/sites { Dig, Site }

with test_tabs

// A test that opens this runs twice: with a touch screen, and without.
fn open_either_device() -> BrowserTab {
  tab = open_blank_tab()
  if each(false, true) { tab.add_touch_screen() }
  tab.set_frame_rate(2)
  tab
}

test "on a phone, either way up, the bog and its buttons fit on one screen" {
  set_time_limit(120s)
  tab = open_sample()
  for (width, height) in [(360, 640), (780, 360)] {
    tab.resize(width, height)
    wait(1s)
    expect not tab.overflows_horizontally(css("html"))
    button = tab.bounding_box("Walk")
    expect button.y + button.height <= F64(height)
    click(tab, at(3, 4))
    expect message(tab).contains("Wood at 123 cm.")
  }
}

test "at every site, before and after a crossing, each button fits a phone and holds its label" {
  set_time_limit(240s)
  (width, height) = each((320, 568), (568, 320))
  tab = open_sample()
  tab.resize(width, height)
  for site in Site.all {
    for is_crossed in [false, true] {
      if is_crossed {
        visit_crossed(tab, Dig { site, number: 9999 })
      } else {
        tab.visit("/?site={site.name}&bog=9998")
      }

      expect not tab.overflows_horizontally(css("html, button"))
      for box in tab.bounding_boxes(css("button")) {
        expect box.x + box.width <= F64(width) and box.y + box.height <= F64(height)
      }
    }
  }
}

test "the stock, the strip and the arrival all show on a phone without scrolling" {
  set_time_limit(240s)
  tab = open_bog("/?expedition=1")
  stumble = [Move.step(:north_west)]
  store(
    tab,
    [Site.moor, :fen, :moss].map(site => leg(crossing(Dig { site, number: 9999 }, stumble))),
  )
  tab.visit("/?expedition=9999")
  expect place(tab) == "Drowned Forest, bog 9999" and message(tab).contains("2 paid for a boot")
  for (width, height) in [(568, 320), (320, 568), (360, 740)] {
    tab.resize(width, height)
    expect not tab.overflows_horizontally(css("html, .strip li"))
    boxes =
      tab.bounding_boxes(css("h1, .place, .tally div, .strip p, .strip li, #bog, .message, .tools"))
    expect boxes.size == 14
    for index, box in boxes {
      expect box.y >= 0.0 and box.y + box.height <= F64(height)
      expect not boxes[..index].any(other => other.overlaps(box))
    }
  }

  expect tab.bounding_box(css(".message span")).height <= tab.bounding_box(css(".message")).height
}

// It's all within its box and the window, and clear of the bog and of every button.
fn shows_whole(tab: BrowserTab, width: Int, height: Int) -> Bool {
  (words, frame) = (tab.bounding_box(css(".message span")), tab.bounding_box(css(".message")))
  words.y >= max(frame.y, 0.0) - 0.5
    and words.y + words.height <= min(frame.y + frame.height, F64(height)) + 0.5
    and words.x + words.width <= F64(width)
    and not tab.bounding_boxes(css("#bog, button")).any(box => box.overlaps(words))
}

test "a long reading shows whole on a phone, either way up, and leaves the bog where it was" {
  set_time_limit(240s)
  (width, height) = each((360, 740), (915, 412))
  tab = open_bog("/?site=fen&bog=15")
  tab.resize(width, height)
  wait(1s)
  bog = tab.bounding_box(css("#bog"))
  for (far, key) in [(2, "p"), (4, "p"), (4, "m"), (3, "p")] { press_at(tab, far, far, key) }
  expect message(tab)
    == "Wood at 158 cm. The grain bends from north to north-west. It's the road. So the find 2 north of you is road. So the find 4 north of you is a stump. 1 stake comes up."
  expect shows_whole(tab, width, height) and tab.bounding_box(css("#bog")) == bog
}

// The longest message of each kind. The last two have a finale's buttons beside them.
type Longest = reading | reading_in_a_leg | arrival | expedition_end | crossing

// This was as long as any reading in 20,000 digs that were played at random.
const longest_reading = "Wood at 125 cm. The grain bends from north to north-west. It's the road. So the find 2 north, 2 north-east of you is a stump. So the find 3 north, 1 north-west of you is road. 1 stake comes up."

fn bring_about(tab: BrowserTab, longest: Longest) {
  legs = completed(6326)
  played: List<Entry> = match longest {
    :reading => []
    :reading_in_a_leg | :arrival => legs[1..]
    :expedition_end => legs
    :crossing => [crossing(legs[1].dig)]
  }

  store(tab, played + [probed(:forest, 9999)])
  if longest is :reading | :reading_in_a_leg {
    visit(tab, "/?site=forest&bog=6326")
    for (nw, ne, key) in [(2, 4, "p"), (4, 3, "p"), (2, 2, "m"), (2, 4, "m"), (3, 3, "p")] {
      press_at(tab, nw, ne, key)
    }

    expect message(tab) == longest_reading
  } else {
    visit(tab, "/?expedition=9999")
    expect message(tab)
      .starts_with("That expedition can't begin: Drowned Forest 9999 has been dug.")
  }
}

const phones = [(360, 740), (915, 412)]

// The least that README.md allows, and then the tightest corners of each layout.
const other_windows = [
  (320, 568), (740, 360), (545, 568), (660, 481), (897, 481), (1024, 768), (1279, 480), (1280, 481),
]

test "the longest messages show whole in every layout, and move neither the bog nor a button" {
  set_time_limit(240s)
  tab = open_either_device()
  visit(tab, "/")
  bring_about(tab, each(Longest.all))
  windows = phones.list() + other_windows.list()
  var places = List<List<BoundingBox>>()
  for (width, height) in windows {
    tab.resize(width, height)
    expect shows_whole(tab, width, height)
    boxes = tab.bounding_boxes(css("#bog, .tools"))
    expect boxes.all(box => box.y + box.height <= F64(height))
    places.push(boxes)

    // These have a line to spare, for a wider font or a slightly longer message.
    if phones.has((width, height)) {
      words = tab.bounding_box(css(".message span"))
      expect words.height + 21.0 <= tab.bounding_box(css(".message")).height
    }
  }

  long = message(tab)
  tab.reload()
  expect message(tab).size < long.size
  for index, (width, height) in windows {
    tab.resize(width, height)
    expect tab.bounding_boxes(css("#bog, .tools")) == places[index]
  }
}

fn expect_bogs_to_fit(tab: BrowserTab, width: Int = 360) {
  expect not tab.overflows_horizontally(css("html, .atlas, .atlas div:has(> table), .atlas td"))
  frame = tab.bounding_box(css(".atlas"))
  expect frame.x >= 0.0 and frame.x + frame.width <= F64(width)
  for box in tab.bounding_boxes(css(".atlas :is(td, a, .rating svg, button)")) {
    expect box.x >= frame.x and box.x + box.width <= frame.x + frame.width
  }
}

test "an old save has all of its rows, and they fit a phone however they're sorted or paged" {
  set_time_limit(240s)
  tab = open_either_device()
  tab.resize(360, 740)
  tab.visit("/?site=moor&bog=3")
  old_save = [probed(:forest, 9998)] + completed(9999)
  store(tab, old_save)
  tab.reload()
  tab.click("Bogs")
  expect listed(tab) == [
    "Expedition 9999, Completed, 12 of 12, 83",
    "Drowned Forest 9998, 1, , Under way",
    "Drowned Forest 9999, 0, 27, ",
    "Curlew Moss 9999, 0, 25, ",
    "Alder Fen 9999, 0, 17, ",
    "Sedge Moor 9999, 0, 10, ",
  ]

  expect removable(tab) == rows(tab) and tab.count(css("tbody .earned")) == 12
  expect_bogs_to_fit(tab)
  for column in 1..=4 {
    for list in ["expeditions", "digs"] { tab.click(css(".{list} th:nth-child({column}) button")) }
    expect_bogs_to_fit(tab)
  }

  begun = List.filled_by(300, index => leg(probed(:moor, 9000 + index)))
  store(tab, old_save + begun)
  expect tab.count(css("[aria-label='Next page']")) == 2
  for width in [360, 481, 545] {
    tab.resize(width, 740)
    expect_bogs_to_fit(tab, width: width)
  }
}
