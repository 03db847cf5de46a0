import ./hex { Heading }

test "any saved moves can be replayed" (dig: Dig, moves: List<Move>) {
  expect replay(dig, moves).probes_used() <= moves.count(move => move is :probe(_, _))
}

type Offset = Int where -5 <= it <= 5

// Unlike moves drawn at random, these mostly land in reach and on the road.
type Whim = probe_nearby(nw: Offset, ne: Offset) | follow_road(u8) | step(Heading)

// A dig by the rules in README.md, which shares no code with Game.
data PlainDig {
  in_hand: Int?,
  walked: Int = 1,
  probed: List<Cell> = [hex.origin],
  holes: List<Cell> = [],
}

fn PlainDig.apply(edit self, move: Move, road: [Cell], last_row: Int) {
  if @walked == road.size or @holes.size == 2 { return }
  here = road[@walked - 1]
  match move {
    :probe(nw, ne) => {
      cell = Cell { nw, ne }
      is_in_reach = 0 <= nw + ne <= last_row and here.distance_to(cell) <= 4
      if is_in_reach and not @probed.has(cell) and @in_hand != 0 {
        @probed.push(cell)
        @in_hand = @in_hand.map(count => count - 1)
      }
    }
    :step(heading) => {
      cell = here.step(heading)
      if road.has(cell) { @walked += 1 } else { @holes.push(cell) }
    }
  }
}

test "a replay makes every move that the rules allow, and no other" (dig: Dig, whims: List<Whim>) {
  stock: Stock? = each(none, some(0), some(3))
  timbers = dig.bog().road.timbers
  road = timbers.map(timber => timber.cell)
  var model = PlainDig { in_hand: stock }, moves = List<Move>()
  for whim in whims {
    here = road[model.walked - 1]
    more: List<Move> = match whim {
      :probe_nearby(nw, ne) => [:probe(here.nw + nw, here.ne + ne)]
      :follow_road(count) =>
        timbers[model.walked..].first_items(count % 16).map(timber => Move.step(timber.grain.into))
      :step(heading) => [:step(heading)]
    }

    for move in more { model.apply(move, road, dig.site.terms.last_row) }
    moves += more
  }

  expect replay(dig, moves, stock).in_hand() == model.in_hand
  notes = replay(dig, moves, stock).notes
  expect notes.trail == road[..model.walked] and notes.holes == model.holes
  expect notes.readings.map(reading => reading.cell) == model.probed
  expect notes.is_across == (model.walked == road.size)
}
