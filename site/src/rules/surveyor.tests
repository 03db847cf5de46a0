import ./expedition { Expedition }
import ./score
import ./helpers { fingerprint }
import ./sites { Dig, Site }

test "any bog can be crossed dry, with no guessing" (dig: Dig) {
  game = cross(dig.bog())
  expect game.outcome() == :crossed and game.notes.holes.is_empty()
}

test "any expedition can be completed on its stock, with no guessing" (number: sites.BogNumber) {
  var expedition = Expedition(number)
  for site in Site.all {
    dig = Dig { site, number }
    arrival = expedition.arrival_at(site, par(dig)) else panic("the bog before was crossed")
    var game = Game(dig.bog(), arrival.stock())
    while game.outcome() == :under_way {
      match advise(game.notes) {
        :probe(cell) => _ = game.probe(cell)
        :step(heading) => expect game.step(heading) == :firm
      }
    }

    expect expedition.finish_leg(score.of(game, par(dig)) else panic("the dig is over"))
  }

  expect expedition.to_spare() == 8 and expedition.stars() == 12
}

// The probes needed by someone who only ever probes underfoot, and only where the road could bend.
fn timid_probes(take bog: Bog) -> Int {
  var game = Game(bog)
  while game.outcome() == :under_way {
    match advise(game.notes) {
      :probe(_) => _ = game.probe(game.notes.here())
      :step(heading) => _ = game.step(heading)
    }
  }

  game.probes_used()
}

test "at every site, skipping ahead saves more than one probe in seven" (site: Site) {
  bogs = List.filled_by(30, i => Dig { site, number: i + 1 }.bog())
  expect bogs.sum(bog => cross(bog).probes_used()) * 7 < bogs.sum(bog => timid_probes(bog)) * 6
}

// A shared challenge quotes its par, and a finished dig's stars are worked out from it again. These
// also show that the surveyor neither panics nor hangs in any bog that the page offers. There's a
// test for each site so that they run side by side.
fn par_fingerprint(site: Site) -> Text { fingerprint(site, dig => "{par(dig)}") }

test "no par has changed on the moor" {
  set_time_limit(5m)
  expect par_fingerprint(:moor) == "b6b28a2c7a7d7ed0"
}

test "no par has changed in the fen" {
  set_time_limit(5m)
  expect par_fingerprint(:fen) == "12bbd4404e4171be"
}

test "no par has changed on the moss" {
  set_time_limit(5m)
  expect par_fingerprint(:moss) == "f66f77c836a5e511"
}

test "no par has changed in the forest" {
  set_time_limit(5m)
  expect par_fingerprint(:forest) == "1fe28a00e6ee642c"
}
