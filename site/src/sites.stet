// The places to dig, and how a site and a number make a bog.
import random { Rng }
import ./bog { Bog }
import ./road { Road, Terms }
import ./wood { Grain, Wood }

pub table Site | title: Str       | terms: Terms                                   | stumps: Int {
  moor         | "Sedge Moor"     | Terms { last_row: 24, reach: 4, straights: 3 } | 4
  fen          | "Alder Fen"      | Terms { last_row: 32, reach: 4, straights: 2 } | 14
  moss         | "Curlew Moss"    | Terms { last_row: 36, reach: 4, straights: 1 } | 22
  forest       | "Drowned Forest" | Terms { last_row: 42, reach: 4, straights: 1 } | 60
}

pub const last_number = 9999
pub type BogNumber = Int where 1 <= it <= last_number

// The name of one bog. It's the same bog for everyone.
pub data Dig { site: Site, number: BogNumber }

pub fn Dig.bog(self) -> Bog {
  var rng = random.stream(@number, Int(@site))
  var bog = Bog(road.lay(@site.terms, edit rng))

  // Most decoys are refused, usually because they've landed on the road or point at it.
  for _ in 0..@site.stumps * 30 {
    if bog.stumps.size == @site.stumps { break }
    _ = bog.sink_stump(decoy(bog.road, edit rng))
  }

  bog
}

// A stump that's worth mistaking: it lies where the road would be if it had gone another way.
fn decoy(real: Road, edit rng: Rng) -> Wood {
  var stump = real.timbers[rng.below(real.timbers.size)]
  for _ in 0..rng.between(2, real.terms.reach + 1) {
    into = stump.grain.out
    out = if not stump.grain.is_bend() and rng.chance(0.3) {
      road.turn(into, edit rng)
    } else {
      into
    }

    // It drifts faster than a road may, so now and then its depth gives it away.
    drift = rng.between(-3 * road.most_drift, 3 * road.most_drift)
    stump = Wood { cell: stump.ahead(), grain: Grain { into, out }, depth: stump.depth + drift }
  }

  stump
}
