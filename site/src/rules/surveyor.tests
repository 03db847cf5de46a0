import ./sites { Dig, Site }

test "any bog can be crossed dry, with no guessing" (dig: Dig) {
  game = cross(dig.bog())
  expect game.outcome() == :crossed and game.notes.holes.is_empty()
}

// The probes needed by someone who only ever probes underfoot, and only where the road could bend.
fn timid_probes(take bog: Bog) -> Int {
  var game = Game(bog)
  while game.outcome() == :under_way {
    match advise(game.notes) {
      :probe(_) => _ = game.probe(game.notes.here())
      :step(heading) => _ = game.step(heading)
    }
  }

  game.probes_used()
}

test "at every site, skipping ahead saves more than one probe in seven" (site: Site) {
  bogs = List.filled_by(30, i => Dig { site, number: i + 1 }.bog())
  expect bogs.sum(bog => cross(bog).probes_used()) * 7 < bogs.sum(bog => timid_probes(bog)) * 6
}
