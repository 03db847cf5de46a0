import codec
import sha256 { Sha256 }
import ./bog { Bog }
import ./game { Game }
import ./hex { Cell, Heading }
import ./sites { Dig, Site }

pub fn at(nw: Int, ne: Int) -> Cell { Cell { nw, ne } }

// This road goes three cells north, four north-east, eight north and four north-west to the shore.
// Its stumps are at (5, 5), (7, 7), (13, 13) and (13, 17).
pub const sample_dig = Dig { site: :moor, number: 542 }

// This road goes three cells north, and then eight north-west. There's a stump at (7, 7).
pub const first_moor = Dig { site: :moor, number: 1 }

pub fn sample_bog() -> Bog { sample_dig.bog() }

pub fn sample_game() -> Game { Game(sample_bog()) }

// A short digest of what `describe` says about each of a site's 9,999 bogs.
pub fn fingerprint(site: Site, describe: fn(Dig) -> Text) -> Text {
  var hash = Sha256()
  for number in 1..=9999 { hash.add("{describe(Dig { site, number })}\n") }
  codec.hex(hash.digest()[..8])
}

// The steps that follow the road from shore to shore.
pub fn road_steps(dig: Dig) -> List<Heading> {
  dig.bog().road.timbers[1..].map(timber => timber.grain.into)
}

// The game after these probes from the shore, and then so many steps along the road.
pub fn part_way(dig: Dig, steps: Int, probes: List<Cell> = []) -> Game {
  var game = Game(dig.bog())
  for cell in probes { _ = game.probe(cell) }
  for heading in road_steps(dig)[..steps] { _ = game.step(heading) }
  game
}

pub fn crossed(dig: Dig, probes: List<Cell> = []) -> Game {
  part_way(dig, road_steps(dig).size, probes)
}
