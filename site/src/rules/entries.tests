// Logbook entries for the tests. Each is of a single dig, unless `leg` is given it.
import ./helpers { at, road_steps }
import ./hex { Cell }
import ./logbook { Entry, Move }
import ./replay { replay }
import ./score { Score }
import ./sites { BogNumber, Dig, Site }
import ./surveyor

pub fn leg(entry: Entry) -> Entry { Entry { ..entry, is_leg: true } }

// A dig that's under way, after one probe.
pub fn probed(site: Site, number: BogNumber, cell: Cell = at(1, 1)) -> Entry {
  Entry { dig: Dig { site, number }, moves: [:probe(cell.nw, cell.ne)], score: none }
}

// A dig as it's logged after these moves, and then a walk along the whole road.
pub fn crossing(dig: Dig, first: List<Move> = []) -> Entry {
  moves = first + road_steps(dig).map(heading => Move.step(heading))
  Entry { dig, moves, score: score.of(replay(dig, moves), surveyor.par(dig)) }
}

// An expedition's four legs, crossed without a probe. The last comes first, as in a logbook.
pub fn completed(number: BogNumber) -> List<Entry> {
  Site.all.reversed().map(site => leg(crossing(Dig { site, number })))
}

// A finished dig with a par of 8. Its score is made up, so it suits only rules that replay nothing.
pub fn scored(site: Site, number: BogNumber, boots_left: Int, probes: Int = 0) -> Entry {
  Entry {
    dig: Dig { site, number },
    moves: [:step(:north)],
    score: Score { probes, par: 8, boots_left },
  }
}
