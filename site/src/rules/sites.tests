test "a site and a number always make the same bog" (dig: Dig) { expect dig.bog() == dig.bog() }

test "a bog has most of the stumps that its site asks for" (dig: Dig) {
  expect dig.site.stumps / 2 <= dig.bog().stumps.size <= dig.site.stumps
}

test "different numbers make different roads" {
  roads = List.filled_by(20, i => Dig { site: :fen, number: i + 1 }.bog().road.timbers)
  expect Set.of(roads).size == 20
}
