// The places to dig, and how a site and a number make a bog.
import json { Json }
import random { Rng }
import ./bog { Bog }
import ./road { Road, Terms }
import ./wood { Grain, Wood }

pub table Site | title: Str       | terms: Terms                                   | stumps: Int {
  moor         | "Sedge Moor"     | Terms { last_row: 30, reach: 4, straights: 3 } | 4
  fen          | "Alder Fen"      | Terms { last_row: 40, reach: 4, straights: 2 } | 14
  moss         | "Curlew Moss"    | Terms { last_row: 50, reach: 4, straights: 1 } | 22
  forest       | "Drowned Forest" | Terms { last_row: 56, reach: 4, straights: 1 } | 60
}

pub Site is Json

pub const last_number = 9999
pub type BogNumber = Int where 1 <= it <= last_number

// The name of one bog. It's the same bog for everyone.
pub data Dig { site: Site, number: BogNumber }
pub Dig is Json

pub fn Dig.bog(self) -> Bog {
  // The limits that the road keeps are the ones that the page states for this site.
  claim result.road.terms == @site.terms

  var rng = random.stream(@number, Int(@site))
  var bog = Bog(road.lay(@site.terms, edit rng))

  // Many decoys are refused, usually because they've landed on the road or beside another.
  for _ in 0..@site.stumps * 30 {
    if bog.stumps.size == @site.stumps { break }
    _ = bog.sink_stump(decoy(bog.road, edit rng))
  }

  bog
}

// A stump that's worth mistaking: it lies where the road would be if it had gone another way. Half
// of them lie straight on from a bend, since that's where a bold probe will land.
fn decoy(real: Road, edit rng: Rng) -> Wood {
  bends = real.timbers.filter(timber => timber.grain.is_bend())
  forks = if bends.size > 0 and rng.chance(0.5) { bends } else { real.timbers }
  fork = forks[rng.below(forks.size)]
  wrong_way = if fork.grain.is_bend() {
    fork.grain.into
  } else {
    road.turn(fork.grain.into, edit rng)
  }

  var cell = fork.cell, depth = fork.depth
  for _ in 0..rng.between(1, real.terms.reach) {
    cell = cell.step(wrong_way)

    // It drifts faster than a road may, so now and then its depth gives it away.
    depth += rng.between(-3 * road.most_drift, 3 * road.most_drift)
  }

  is_bend =
    fork.cell.distance_to(cell) > real.terms.straights and rng.below(100) < road.bend_percent
  out = if is_bend { road.turn(wrong_way, edit rng) } else { wrong_way }
  Wood { cell, grain: Grain { into: wrong_way, out }, depth }
}
