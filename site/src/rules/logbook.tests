fn entry(site: Site, number: sites.BogNumber, boots_left: Int) -> Entry {
  Entry {
    dig: Dig { site, number },
    moves: [:step(:north)],
    score: Score { probes: 9, par: 8, boots_left },
  }
}

test "a dig has one entry, and a site keeps its best stars" {
  var book = Logbook {}
  for written in [entry(:fen, 1, 0), entry(:fen, 2, 2), entry(:moss, 1, 1), entry(:fen, 1, 1)] {
    book.write(written)
  }

  expect book.entries == [entry(:fen, 1, 1), entry(:moss, 1, 1), entry(:fen, 2, 2)]
  expect Site.all.map(site => book.most_stars(site)) == [0, 2, 1, 0]
}

test "a new bog is never one that's been dug" {
  book = Logbook { entries: [entry(:fen, 9999, 2), entry(:fen, 1, 2)] }
  expect book.untouched(:fen, 9998).number == 2
  expect book.untouched(:moor, 9998).number == 9999
}

test "any saved moves can be replayed" (dig: Dig, moves: List<Move>) {
  expect replay(dig, moves).probes_used() <= moves.count(move => move is :probe(_, _))
}
