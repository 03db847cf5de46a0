import ./helpers { fingerprint }

test "a site and a number always make the same bog" (dig: Dig) { expect dig.bog() == dig.bog() }

test "a bog has most of the stumps that its site asks for" (dig: Dig) {
  expect dig.site.stumps / 2 <= dig.bog().stumps.size <= dig.site.stumps
}

test "different numbers make different roads" {
  roads = List.filled_by(20, i => Dig { site: :fen, number: i + 1 }.bog().road.timbers)
  expect Set.of(roads).size == 20
}

// Links and saved digs name a bog by its number, so a change to the generator would spoil them.
expect Site.all.map(site => Dig { site, number: 1 }.bog().stumps.sum(stump => stump.depth))
  == [592, 1735, 2893, 7463]

fn described(found: Wood) -> Text {
  (cell, grain) = (found.cell, found.grain)
  "({cell.nw}, {cell.ne}) {grain.into.degrees}° to {grain.out.degrees}° at {found.depth}"
}

fn layout_fingerprint(site: Site) -> Text {
  fingerprint(site, dig => {
    made = dig.bog()
    "{made.road.timbers.map(described).join(", ")}; {made.stumps.map(described).join(", ")}"
  })
}

// If this fails, mend the generator and not the digests, which are of the bogs that people have
// links to.
test "no timber or stump has changed its place, grain or depth in any bog" {
  set_time_limit(120s)
  expect Site.all.map(layout_fingerprint)
    == ["920b03bdbba9a8fa", "2d6fd6b3a1e7a751", "15c0d05f0511d759", "f70a7a6b46b648aa"]
}

// A saved probe is only replayed if it's still within reach, and a link names its site.
test "each site keeps its name and its terms" {
  expect Site.all.map(site => (site.name, site.terms)) == [
    ("moor", Terms { last_row: 30, reach: 4, straights: 3 }),
    ("fen", Terms { last_row: 40, reach: 4, straights: 2 }),
    ("moss", Terms { last_row: 50, reach: 4, straights: 1 }),
    ("forest", Terms { last_row: 56, reach: 4, straights: 1 }),
  ]
}
