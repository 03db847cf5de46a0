test "a logbook reads back from its JSON" (book: Logbook) {
  expect from_text(json.encode(book)) == book
}

test "every sound entry is read, whatever lies among them" (book: Logbook, place: u8) {
  unsound = each(
    `{"dig":{"site":"heath","number":7},"moves":[]}`,
    `{"dig":{"site":"fen","number":10000},"moves":[]}`,
    `{"dig":{"site":"fen","number":7},"moves":[{"leap":"north"}]}`,
    `{"dig":{"site":"fen","number":7},"moves":[{"probe":[1001,0]}]}`,
    `{"dig":{"site":"fen","number":7},"moves":[],"score":{"probes":"many"}}`,
    `{}`,
    `null`,
  )

  var texts = book.entries.map(sound => json.encode(sound))
  texts.insert(place % (texts.size + 1), unsound)
  expect from_text(`{"entries":[` + texts.join(",") + `]}`) == book
}
