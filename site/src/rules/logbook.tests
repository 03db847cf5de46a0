import ./entries { leg, scored }
import ./listing { Removed }

test "a dig has one entry, and a site keeps its best stars" {
  var book = Logbook {}
  written = [
    scored(:fen, 1, 0, probes: 9),
    scored(:fen, 2, 2, probes: 9),
    scored(:moss, 1, 1, probes: 9),
    scored(:fen, 1, 1, probes: 9),
  ]

  for entry in written { book.write(entry) }
  expect book.entries == [written[3], written[2], written[1]]
  expect Site.all.map(site => listing.most_stars(book, Removed {}, site)) == [0, 2, 1, 0]
}

test "a new bog is never one that's been dug" {
  book = Logbook { entries: [scored(:fen, 9999, 2), scored(:fen, 1, 2)] }
  expect book.untouched(:fen, 9998).number == 2
  expect book.untouched(:moor, 9998).number == 9999
}

test "an expedition begins on the moor, and only if none of its bogs has been dug" {
  var book = Logbook { entries: [scored(:forest, 1, 2), scored(:fen, 1, 2)] }
  expect book.first_dug(1) == Dig { site: :fen, number: 1 }
  expect not book.write(leg(scored(:moor, 1, 2))) and not book.write(leg(scored(:fen, 2, 2)))
  expect book.write(leg(scored(:moor, 2, 2)))
  expect book.has_begun(2) and not book.has_begun(1)
}

test "an expedition holds its bogs until it's lost, and then frees those that it never reached" {
  var book = Logbook { entries: [leg(scored(:moor, 1, 2))] }
  expect Site.all.all(site => book.untouched(site, 0).number == 2)
  expect not book.write(scored(:fen, 1, 2)) and not book.write(leg(scored(:moss, 1, 2)))

  expect book.write(leg(scored(:fen, 1, 0)))
  expect Site.all.map(site => book.untouched(site, 0).number) == [2, 2, 1, 1]
  ended = book.expedition(1)
  expect not book.write(leg(scored(:moss, 1, 2))) and book.write(scored(:moss, 1, 2))
  expect book.expedition(1) == ended and ended.progress() == :lost(:fen)
}

test "a new expedition can be any that has no bog dug" {
  book = Logbook {
    entries: [leg(scored(:moor, 2, 0)), scored(:forest, 4, 2), scored(:fen, 9998, 2)],
  }

  numbers = book.untouched_numbers()
  expect numbers.size == 9996 and numbers[..3] == [1, 3, 5] and numbers[9994..] == [9997, 9999]
}

test "a logbook reads back from its JSON" (book: Logbook) {
  expect from_text(json.encode(book)) == book
}

test "every sound entry is read, whatever lies among them" (book: Logbook, place: u8) {
  unsound = each(
    `{"dig":{"site":"heath","number":7},"moves":[]}`,
    `{"dig":{"site":"fen","number":10000},"moves":[]}`,
    `{"dig":{"site":"fen","number":7},"moves":[{"leap":"north"}]}`,
    `{"dig":{"site":"fen","number":7},"moves":[{"probe":[1001,0]}]}`,
    `{"dig":{"site":"fen","number":7},"moves":[],"score":{"probes":"many"}}`,
    `{}`,
    `null`,
  )

  var texts = book.entries.map(sound => json.encode(sound))
  texts.insert(place % (texts.size + 1), unsound)
  expect from_text(`{"entries":[` + texts.join(",") + `]}`) == book
}
