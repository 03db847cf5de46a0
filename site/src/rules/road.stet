// The buried road, and the rules that every road keeps.
import random { Rng }
import ./hex { Cell, Heading }
import ./wood { Grain, Wood }

// From one timber to the next, the depth changes by no more than this many centimeters.
pub const most_drift = 2

// Where a road is free to bend, it does so this many times in a hundred.
pub const bend_percent = 15

// A dead straight road would be no puzzle, so it bends at least once in this many timbers.
const longest_run = 11

// What the player is told about a bog before setting out.
pub data Terms {
  // The bog covers the rows from 0 to this one.
  last_row: Int where 1 <= it <= 200,
  // How many cells away the rod can be pushed in.
  reach: Int where 1 <= it <= 6,
  // The fewest straight timbers between one bend and the next.
  straights: Int where 1 <= it <= 6,
}

pub fn Terms.is_bog(self, cell: Cell) -> Bool { 0 <= cell.row() <= @last_row }

pub fn Terms.can_reach(self, from: Cell, cell: Cell) -> Bool {
  claim result == (0 <= cell.nw + cell.ne <= @last_row and hex.fewest_steps(from, cell) <= @reach)

  @is_bog(cell) and from.distance_to(cell) <= @reach
}

// Whether `next` carries the road on from `timber`, with no gap, kink or sudden drop.
spec fn follows(timber: Wood, next: Wood) -> Bool {
  next.cell == timber.ahead()
    and next.behind() == timber.cell
    and next.grain.into == timber.grain.out
    and (next.depth - timber.depth).abs() <= most_drift
}

spec fn are_bends_apart(timbers: [Wood], straights: Int) -> Bool {
  every later in 0..timbers.size {
    every earlier in 0..later {
      if timbers[earlier].grain.is_bend() and timbers[later].grain.is_bend() {
        later - earlier > straights
      }
    }
  }
}

spec fn never_doubles_back(timbers: [Wood]) -> Bool {
  every later in 0..timbers.size {
    every earlier in 0..later {
      timbers[earlier].cell.nw <= timbers[later].cell.nw
        and timbers[earlier].cell.ne <= timbers[later].cell.ne
        and timbers[earlier].cell != timbers[later].cell
    }
  }
}

pub type Road { pub readonly terms: Terms, pub readonly timbers: List<Wood> }
  // It starts at the near shore, stays in the bog, and runs out onto the far shore.
  claim @timbers.size > 0 and @timbers[0].cell == hex.origin and @timbers[0].grain.into == :north
  claim every timber in @timbers { @terms.is_bog(timber.cell) }
  claim @timbers[@timbers.size - 1].ahead().row() > @terms.last_row
  // It's one unbroken chain, at a steady depth.
  claim every i in 1..@timbers.size { follows(@timbers[i - 1], @timbers[i]) }
  // It never turns more sharply than the terms say.
  claim every timber in @timbers { timber.grain.is_gentle() }
  claim are_bends_apart(@timbers, @terms.straights)
  claim never_doubles_back(@timbers)

pub fn lay(terms: Terms, edit rng: Rng) -> Road {
  claim result.terms == terms

  var last = Wood { cell: hex.origin, grain: wood.straight(:north), depth: rng.between(110, 160) }
  var timbers: List<Wood> = [last]
  var last_bend = -terms.straights
  while terms.is_bog(last.ahead()) {
    // What's laid so far keeps every rule of a Road, except that it hasn't reached the far shore.
    invariant timbers.size > 0 and timbers[0].cell == hex.origin
    invariant last == timbers[timbers.size - 1]
    invariant every timber in timbers { terms.is_bog(timber.cell) and timber.grain.is_gentle() }
    invariant every i in 1..timbers.size { follows(timbers[i - 1], timbers[i]) }
    invariant every i in 0..timbers.size { i <= last_bend or not timbers[i].grain.is_bend() }
    invariant are_bends_apart(timbers, terms.straights) and never_doubles_back(timbers)

    into = last.grain.out
    run = timbers.size - last_bend
    is_bend = run > terms.straights and (run >= longest_run or rng.below(100) < bend_percent)
    if is_bend { last_bend = timbers.size }
    last = Wood {
      cell: last.ahead(),
      grain: Grain { into, out: if is_bend { turn(into, edit rng) } else { into } },
      depth: last.depth + rng.between(-most_drift, most_drift),
    }

    timbers.push(last)
  }

  Road { terms, timbers }
}

// One of the headings that a gentle bend leads to.
pub fn turn(heading: Heading, edit rng: Rng) -> Heading {
  if heading != :north { :north } else if rng.chance(0.5) { :north_west } else { :north_east }
}

pub fn Road.has(self, cell: Cell) -> Bool { @timbers.any(timber => timber.cell == cell) }

// The cell of the far shore that the last timber leads to.
pub spec fn Road.landfall(self) -> Cell { @timbers[@timbers.size - 1].ahead() }

// The only road that's one step forward from a timber is the next timber.
pub proof fn has_no_shortcut(road: Road, index: Int, heading: Heading, cell: Cell) {
  require 0 <= index < road.timbers.size - 1 and cell == road.timbers[index].cell.step(heading)
  claim road.has(cell) == (cell == road.timbers[index + 1].cell)
  claim cell != road.landfall()
}

// Over any stretch of road, the depth changes by no more than each cell allows.
pub proof fn drift_adds_up(road: Road, earlier: Int, later: Int) {
  require 0 <= earlier <= later < road.timbers.size
  claim (road.timbers[later].depth - road.timbers[earlier].depth).abs()
    <= most_drift * (later - earlier)
}

// Whether these are the road's first cells.
pub spec fn Road.starts_along(self, cells: [Cell]) -> Bool {
  1 <= cells.size <= @timbers.size and every i in 0..cells.size { cells[i] == @timbers[i].cell }
}

// Whether these are the headings by which the road enters its first cells.
pub spec fn Road.sets_out(self, steps: [Heading]) -> Bool {
  1 <= steps.size <= @timbers.size
    and every i in 0..steps.size { steps[i] == @timbers[i].grain.into }
}
