import ./entries { leg, scored }

// Expedition 1 was lost in the fen, and then the moss that it freed was dug.
const sample = Logbook {
  entries: [
    scored(:moss, 1, 2),
    leg(scored(:moor, 2, 1)),
    leg(scored(:fen, 1, 0)),
    leg(scored(:moor, 1, 2)),
  ],
}

fn rows(removed: Removed) -> Text {
  begun = expeditions(sample, removed)
    .map(expedition => "expedition {expedition.number} with {expedition.stars()}")
  bogs = digs(sample, removed).map(entry => "{entry.dig.site.name} {entry.dig.number}")
  (begun + bogs).join(", ")
}

test "an expedition takes its own bogs with it, and not one that it freed" {
  var removed = Removed {}
  expect rows(removed) == "expedition 1 with 3, expedition 2 with 2, moss 1, moor 2, fen 1, moor 1"
  removed.add(:expedition(1), sample)
  expect rows(removed) == "expedition 2 with 2, moss 1, moor 2"
}

test "removing an expedition's bogs leaves its row as it was, and where it was" {
  var removed = Removed {}
  for site in [Site.moor, :fen, :moss] { removed.add(:bog(Dig { site, number: 1 }), sample) }
  expect rows(removed) == "expedition 1 with 3, expedition 2 with 2, moor 2"
}

test "a move lists its bog again, with its expedition if it has one, and nothing else" {
  var removed = Removed {}
  for row in [Row.expedition(1), :expedition(2), :bog(Dig { site: :moss, number: 1 })] {
    removed.add(row, sample)
  }

  removed.list_again(Dig { site: :moss, number: 1 }, is_leg: false)
  expect rows(removed) == "moss 1"
  removed.list_again(Dig { site: :fen, number: 1 }, is_leg: true)
  expect rows(removed) == "expedition 1 with 3, moss 1, fen 1"
}

test "what's removed reads back from its JSON" (removed: Removed) {
  expect json.try_decode<Removed>(json.encode(removed)) == removed
}
