import ./hex
import ./sites { Dig }

// Its only fixed part is the first timber, which runs north from the origin.
fn bare_bog() -> Bog { Bog(Dig { site: :moor, number: 1 }.bog().road) }

fn stump_at(nw: Int, ne: Int, grain: wood.Grain) -> Wood {
  Wood { cell: Cell { nw, ne }, grain, depth: 130 }
}

test "a rod finds timbers, stumps and peat" {
  var bog = bare_bog()
  stump = stump_at(4, -2, wood.straight(:north))
  expect bog.probe(stump.cell) is none
  expect bog.sink_stump(stump)
  expect bog.probe(stump.cell) == stump
  for timber in bog.road.timbers { expect bog.probe(timber.cell) == timber }
}

test "a stump may not lie on the road or ashore, but may point at the road" {
  var bog = bare_bog()
  expect not bog.sink_stump(stump_at(1, 1, wood.straight(:north_east)))
  expect not bog.sink_stump(stump_at(-6, -6, wood.straight(:north)))
  expect bog.stumps.is_empty()
  expect bog.sink_stump(stump_at(0, 1, wood.straight(:north_east)))
}

test "two stumps may not share a cell, or pass for a stretch of road" {
  var bog = bare_bog()
  expect bog.sink_stump(stump_at(20, -16, wood.straight(:north)))
  expect not bog.sink_stump(stump_at(20, -16, wood.straight(:north_east)))
  expect not bog.sink_stump(stump_at(21, -15, wood.straight(:north_east)))
  expect not bog.sink_stump(stump_at(20, -15, wood.straight(:north_east)))
}

test "a stump at the edge of reach is refused if neither end of its grain can be probed" {
  var bog = bare_bog()

  // This is four cells along the shore. One end is on dry land, and the other is five cells away.
  expect not bog.sink_stump(stump_at(2, -2, wood.Grain { into: :north, out: :north_west }))
  expect bog.sink_stump(stump_at(2, -2, wood.straight(:north)))
}
