test "a site and a number always make the same bog" (dig: Dig) { expect dig.bog() == dig.bog() }

test "a bog has most of the stumps that its site asks for" (dig: Dig) {
  expect dig.site.stumps / 2 <= dig.bog().stumps.size <= dig.site.stumps
}

test "different numbers make different roads" {
  roads = List.filled_by(20, i => Dig { site: :fen, number: i + 1 }.bog().road.timbers)
  expect Set.of(roads).size == 20
}

// Links and saved digs name a bog by its number, so a change to the generator would spoil them.
expect Site.all.map(site => Dig { site, number: 1 }.bog().stumps.sum(stump => stump.depth))
  == [592, 1735, 2893, 7463]
