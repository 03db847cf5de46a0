import ./entries { leg, scored }
import ./listing { Removed }

test "a dig has one entry, and a site keeps its best stars" {
  var book = Logbook {}
  written = [
    scored(:fen, 1, 0, probes: 9),
    scored(:fen, 2, 2, probes: 9),
    scored(:moss, 1, 1, probes: 9),
    scored(:fen, 1, 1, probes: 9),
  ]

  for entry in written { book.write(entry) }
  expect book.entries == [written[3], written[2], written[1]]
  expect Site.all.map(site => listing.most_stars(book, Removed {}, site)) == [0, 2, 1, 0]
}

test "a new bog is never one that's been dug" {
  book = Logbook { entries: [scored(:fen, 9999, 2), scored(:fen, 1, 2)] }
  expect book.untouched(:fen, 9998).number == 2
  expect book.untouched(:moor, 9998).number == 9999
}

test "an expedition begins on the moor, and only if none of its bogs has been dug" {
  var book = Logbook { entries: [scored(:forest, 1, 2), scored(:fen, 1, 2)] }
  expect book.first_dug(1) == Dig { site: :fen, number: 1 }
  expect not book.write(leg(scored(:moor, 1, 2))) and not book.write(leg(scored(:fen, 2, 2)))
  expect book.write(leg(scored(:moor, 2, 2)))
  expect book.has_begun(2) and not book.has_begun(1)
}

test "an expedition holds its bogs until it's lost, and then frees those that it never reached" {
  var book = Logbook { entries: [leg(scored(:moor, 1, 2))] }
  expect Site.all.all(site => book.untouched(site, 0).number == 2)
  expect not book.write(scored(:fen, 1, 2)) and not book.write(leg(scored(:moss, 1, 2)))

  expect book.write(leg(scored(:fen, 1, 0)))
  expect Site.all.map(site => book.untouched(site, 0).number) == [2, 2, 1, 1]
  ended = book.expedition(1)
  expect not book.write(leg(scored(:moss, 1, 2))) and book.write(scored(:moss, 1, 2))
  expect book.expedition(1) == ended and ended.progress() == :lost(:fen)
}

test "a new expedition can be any that has no bog dug" {
  book = Logbook {
    entries: [leg(scored(:moor, 2, 0)), scored(:forest, 4, 2), scored(:fen, 9998, 2)],
  }

  numbers = book.untouched_numbers()
  expect numbers.size == 9996 and numbers[..3] == [1, 3, 5] and numbers[9994..] == [9997, 9999]
}

test "any saved moves can be replayed" (dig: Dig, moves: List<Move>) {
  expect replay(dig, moves).probes_used() <= moves.count(move => move is :probe(_, _))
}

type Offset = Int where -5 <= it <= 5

// Unlike moves drawn at random, these mostly land in reach and on the road.
type Whim = probe_nearby(nw: Offset, ne: Offset) | follow_road(u8) | step(Heading)

// A dig by the rules in README.md, which shares no code with Game.
data PlainDig {
  in_hand: Int?,
  walked: Int = 1,
  probed: List<Cell> = [hex.origin],
  holes: List<Cell> = [],
}

fn PlainDig.apply(edit self, move: Move, road: [Cell], last_row: Int) {
  if @walked == road.size or @holes.size == 2 { return }
  here = road[@walked - 1]
  match move {
    :probe(nw, ne) => {
      cell = Cell { nw, ne }
      is_in_reach = 0 <= nw + ne <= last_row and here.distance_to(cell) <= 4
      if is_in_reach and not @probed.has(cell) and @in_hand != 0 {
        @probed.push(cell)
        @in_hand = @in_hand.map(count => count - 1)
      }
    }
    :step(heading) => {
      cell = here.step(heading)
      if road.has(cell) { @walked += 1 } else { @holes.push(cell) }
    }
  }
}

test "a replay makes every move that the rules allow, and no other" (dig: Dig, whims: List<Whim>) {
  stock: Stock? = each(none, some(0), some(3))
  timbers = dig.bog().road.timbers
  road = timbers.map(timber => timber.cell)
  var model = PlainDig { in_hand: stock }, moves = List<Move>()
  for whim in whims {
    here = road[model.walked - 1]
    more: List<Move> = match whim {
      :probe_nearby(nw, ne) => [:probe(here.nw + nw, here.ne + ne)]
      :follow_road(count) =>
        timbers[model.walked..].first_items(count % 16).map(timber => Move.step(timber.grain.into))
      :step(heading) => [:step(heading)]
    }

    for move in more { model.apply(move, road, dig.site.terms.last_row) }
    moves += more
  }

  expect replay(dig, moves, stock).in_hand() == model.in_hand
  notes = replay(dig, moves, stock).notes
  expect notes.trail == road[..model.walked] and notes.holes == model.holes
  expect notes.readings.map(reading => reading.cell) == model.probed
  expect notes.is_across == (model.walked == road.size)
}

test "a logbook reads back from its JSON" (book: Logbook) {
  expect from_text(json.encode(book)) == book
}

test "every sound entry is read, whatever lies among them" (book: Logbook, place: u8) {
  unsound = each(
    `{"dig":{"site":"heath","number":7},"moves":[]}`,
    `{"dig":{"site":"fen","number":10000},"moves":[]}`,
    `{"dig":{"site":"fen","number":7},"moves":[{"leap":"north"}]}`,
    `{"dig":{"site":"fen","number":7},"moves":[{"probe":[1001,0]}]}`,
    `{"dig":{"site":"fen","number":7},"moves":[],"score":{"probes":"many"}}`,
    `{}`,
    `null`,
  )

  var texts = book.entries.map(sound => json.encode(sound))
  texts.insert(place % (texts.size + 1), unsound)
  expect from_text(`{"entries":[` + texts.join(",") + `]}`) == book
}
