import random { Rng }
import ./rules/bog { Bog }
import ./rules/helpers { at, crossed, sample_dig, sample_game }
import ./rules/hex { Heading }
import ./rules/sites { Dig, Site }

test "a crossing is compared with par" {
  game = crossed(sample_dig, probes: [at(1, 1), at(2, 2), at(3, 3)])
  expect ending(game, 1).starts_with("Across in 3 probes, 2 over par.")
  expect ending(game, 3).starts_with("Across in 3 probes, level with par.")
  expect ending(game, 4).starts_with("Across in 3 probes, 1 under par.")
}

test "bare peat at the end of a grain is said to show a stump, and only once" {
  var game = sample_game()
  _ = game.step(:north)
  stump = game.probe(at(5, 5))
  in_doubt = copy game.notes
  expect reading(stump, in_doubt) == "Wood at 126 cm. The grain runs north. Road, or a stump?"

  peat = game.probe(at(4, 4))
  exposed = copy game.notes
  expect reading(peat, exposed) == "Soft peat all the way down."
  expect settled(in_doubt, exposed) == "So the find 4 north of you is a stump."
  expect reading(stump, exposed) == "Wood at 126 cm. The grain runs north. It's a stump."

  _ = game.probe(at(2, 2))
  expect settled(exposed, game.notes) == ""
}

test "finds that are all of one kind are counted as all" {
  var game = Game(Dig { site: :forest, number: 5933 }.bog())
  for cell in [at(4, 4), at(3, 1), at(4, 3), at(2, 3)] { _ = game.probe(cell) }
  before = copy game.notes
  _ = game.probe(at(1, 1))
  expect settled(before, game.notes) == "That settles 3 earlier finds: all are stumps."

  // Timbers that touch settle each other, so a reach of four never has three of them in doubt.
  expect counted([2, 4, 6].map(far => Settled { cell: at(far, far), is_road: true }))
    == "all are road"
}

// The cell that a player comes to by pacing out a place, such as "1 south, 2 north-east of you".
fn paced_out(place: Str, feet: Cell) -> Cell? {
  if place == "underfoot" { return feet }
  var cell = feet
  for part in (try place.strip_suffix(" of you")).split_text(", ") {
    (number, some(way)) = part.cut(' ') else return none
    count = try number.parse_digits(10)
    if count == 0 { return none }
    for _ in 0..count {
      cell = if way == "south" {
        cell.step_back(:north)
      } else {
        cell.step(try Heading.all.first_where(heading => heading.label == way))
      }
    }
  }

  if cell == feet { none } else { cell }
}

// The cell that a sentence names, and whether it calls it road.
fn understood(sentence: Str, feet: Cell) -> (Cell, Bool)? {
  (place, some(verdict)) =
    (try sentence.strip_prefix("So the find ")).cut_text(" is ") else return none

  if verdict is not ("road" | "a stump") { return none }
  (try paced_out(place, feet), verdict == "road")
}

fn expect_true_of_the_bog(news: Str, before: Notes, after: Notes, bog: Bog) {
  (earlier, later) = (lines.verdicts(before), lines.verdicts(after))
  cells = before.readings.map(taken => taken.cell)
  decided = cells.filter(cell => earlier.get(cell) == :unsure and later[cell] != :unsure)
  truths = decided.map(cell => (cell, bog.road.has(cell)))
  if truths.size <= 2 {
    sentences = news.split('.').list().map(part => part.trim()).filter(part => part != "")
    expect sentences.map(sentence => "{sentence}.").join(" ") == news
    heard = sentences.map(sentence => understood(sentence, after.here()))
    expect (news, heard) == (news, truths.map(truth => some(truth)))
    return
  }

  road = truths.count(truth => truth.1)
  counts = match (road, truths.size - road) {
    (_, 0) => "all are road"
    (0, _) => "all are stumps"
    (1, stumps) => "1 is road, and {stumps} are stumps"
    (_, 1) => "{road} are road, and 1 is a stump"
    (_, stumps) => "{road} are road, and {stumps} are stumps"
  }

  expect news == "That settles {truths.size} earlier finds: {counts}."
}

// Plays a whole dig at random, mostly probing wood, and returns what each move was said to settle.
fn checked_news(dig: Dig, edit rng: Rng) -> List<Text> {
  bog = dig.bog()
  var game = Game(bog), all = List<Text>()
  while game.outcome() == :under_way {
    before = copy game.notes
    near = before.cells_in_reach().filter(cell => before.reading_at(cell) is none)
    targets = if rng.chance(0.8) { near.filter(cell => bog.probe(cell) is not none) } else { near }
    if targets.is_empty() or rng.chance(0.4) {
      _ = game.step(bog.road.timbers[before.trail.size].grain.into)
    } else {
      _ = game.probe(targets[rng.below(targets.size)])
    }

    news = settled(before, game.notes)
    expect_true_of_the_bog(news, before, game.notes, bog)
    all.push(news)
  }

  all
}

test "whatever a move settles, the words lead to those finds and say what's there" (
  dig: Dig,
  seed: Int,
) {
  set_time_limit(120s)
  var rng = random.new(seed)
  _ = checked_news(dig, edit rng)
}

test "digs that are played at random meet the common ways of saying what's settled" {
  set_time_limit(120s)
  var rng = random.new(1), all = List<Text>()
  for number in 1..=60 {
    all += checked_news(Dig { site: Site.forest, number }, edit rng)
  }

  ways: List<Text> = [
    "underfoot is road",
    " south",
    " north of you",
    "find 1 north-west of you",
    " north, 1 north-east of you",
    "road. So the find",
    "1 is road",
    "1 is a stump",
  ]

  expect ways.filter(way => not all.any(news => news.contains(way))) == []
}
