import ./entries { scored }
import ./listing { Removed }

test "a dig has one entry, and a site keeps its best stars" {
  var book = Logbook {}
  written = [
    scored(:fen, 1, 0, probes: 9),
    scored(:fen, 2, 2, probes: 9),
    scored(:moss, 1, 1, probes: 9),
    scored(:fen, 1, 1, probes: 9),
  ]

  for entry in written { write(edit book, entry) }
  expect book.entries == [written[3], written[2], written[1]]
  expect Site.all.map(site => listing.most_stars(book, Removed {}, site)) == [0, 2, 1, 0]
}
