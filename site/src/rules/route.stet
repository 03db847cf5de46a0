// The way that the player has staked out, and hasn't walked yet.
import ./game { Game, notes_know_a_timber }
import ./hex { Cell, Heading }
import ./lines
import ./notes { Notes, Verdict }
import ./road { Road }
import ./wood { Grain }

// It's kept as steps from where the walker stands, so it can't have a gap.
pub data Route { steps: List<Heading> = [] }

// What the player has been shown that makes a step false.
pub type Obstacle = hole | peat | stump | grain

pub type Misfit = ashore | out_of_line | too_sharp | blocked(Obstacle)

pub fn Route.stakes(self, from: Cell) -> List<Cell> {
  claim result.size == @steps.size
  claim every game: Game {
    if @follows_road(game, game.notes) and game.notes.trail.last() == from {
      game.road().starts_along(game.notes.trail + result)
    }
  }

  var cells = List<Cell>()
  for heading in @steps { cells.push((cells.last() else from).step(heading)) }
  cells
}

// Whether these steps take the walker to `cell`.
spec fn lead_to(steps: [Heading], cell: Cell, notes: Notes) -> Bool {
  notes.trail.last() is some(here)
    and cell.nw == here.nw + steps.count(step => step != :north_east)
    and cell.ne == here.ne + steps.count(step => step != :north_west)
}

spec fn may_leave(cell: Cell, way: Heading, notes: Notes) -> Bool {
  if notes.wood_at(cell) is some(found) { found.grain.out == way } else { true }
}

// It's no hole, and if it's been probed, it has wood that runs this way and isn't called a stump.
spec fn may_enter(cell: Cell, way: Heading, notes: Notes, verdicts: Map<Cell, Verdict>) -> Bool {
  if notes.holes.has(cell) { return false }
  reading = notes.reading_at(cell) else return true
  reading.wood is some(found) and found.grain.into == way and verdicts.get(cell) != :stump
}

spec fn is_known_false(
  steps: [Heading],
  index: Int,
  notes: Notes,
  verdicts: Map<Cell, Verdict>,
) -> Bool {
  any cell: Cell {
    (lead_to(steps[..index], cell, notes) and not may_leave(cell, steps[index], notes))
      or (lead_to(steps[..index + 1], cell, notes)
        and not may_enter(cell, steps[index], notes, verdicts))
  }
}

spec fn are_clear(steps: [Heading], notes: Notes, verdicts: Map<Cell, Verdict>) -> Bool {
  every i in 0..steps.size { not is_known_false(steps, i, notes, verdicts) }
}

// Whether every stake is on the real road of a game that has these notes.
spec fn Route.follows_road(self, game: Game, notes: Notes) -> Bool {
  (timbers, walked) = (game.road().timbers, notes.trail.size)
  game.notes == notes
    and walked + @steps.size <= timbers.size
    and every i in 0..@steps.size { @steps[i] == timbers[walked + i].grain.into }
}

// Makes `cell` the end of the route: by pulling up the stakes beyond it, or else by adding a
// straight run. It has to be a shape that a road could have, and not known to be false. The notes
// settle both, so a refusal gives nothing away.
pub fn Route.end_at(edit self, cell: Cell, notes: Notes) {
  claim if fails { identical(self, old self) }
  claim @steps.is_prefix_of(old @steps) or are_clear(@steps, notes, lines.verdicts(notes))

  // The next timber of the real road can always be staked.
  claim every game: Game {
    next = notes.trail.size + old @steps.size
    if (old self).follows_road(game, notes) and game.road().timbers.get(next)?.cell == cell {
      succeeds and @follows_road(game, notes) and @steps.size == old @steps.size + 1
    }
  }

  cells = [notes.here()] + @stakes(notes.here())
  prove every game: Game {
    if @follows_road(game, notes) {
      every i in 0..cells.size {
        cells[i] == game.road().timbers[notes.trail.size - 1 + i].cell
      }
    }
  }

  if cells.find(cell) is some(count) {
    @steps.truncate(count)
    return
  }

  if not notes.terms.is_bog(cell) { fail Misfit.ashore }
  end = cells[cells.size - 1]
  heading = end.heading_to(cell) else fail Misfit.out_of_line
  so_far = notes.headings() + @steps
  prove every game: Game {
    if @follows_road(game, notes) { game.road().sets_out(so_far) }
  }

  if not may_follow(so_far, heading, notes.terms.straights) { fail Misfit.too_sharp }

  longer = Route { steps: @steps + List.filled(end.distance_to(cell), heading) }
  prove every game: Game {
    if @follows_road(game, notes) and game.road().timbers.get(so_far.size)?.cell == cell {
      longer.steps.size == @steps.size + 1 and longer.follows_road(game, notes)
    }
  }

  if longer.first_obstacle(notes) is some((_, met)) { fail Misfit.blocked(met) }
  self = longer
}

// A drag wobbles, so it may move the last stake to get a shape that fits.
pub fn Route.dragged_to(self, cell: Cell, notes: Notes) -> Route {
  var trial = self
  trial.end_at(cell, notes) catch reason {
    if reason is :blocked(_) { fail reason }
    trial.steps.pop()
    trial.end_at(cell, notes)
  }

  trial
}

// Keeps the longest start of the route that could still be staked, and returns how many came up.
pub fn Route.pull_up_false_stakes(edit self, notes: Notes) -> Int {
  claim @steps.is_prefix_of(old @steps) and result == old @steps.size - @steps.size
  claim are_clear(@steps, notes, lines.verdicts(notes))
  claim result == 0 or is_known_false(old @steps, @steps.size, notes, lines.verdicts(notes))

  // A route that follows the real road never loses a stake.
  claim every game: Game {
    if (old self).follows_road(game, notes) { result == 0 }
  }

  (kept, _) = @first_obstacle(notes) else return 0
  pulled = @steps.size - kept
  @steps.truncate(kept)
  pulled
}

// The first step that's known to be false: how many come before it, and what it meets.
fn Route.first_obstacle(self, notes: Notes) -> (Int, Obstacle)? {
  claim if result is some((count, _)) {
    0 <= count < @steps.size
      and is_known_false(@steps, count, notes, lines.verdicts(notes))
      and every i in 0..count { not is_known_false(@steps, i, notes, lines.verdicts(notes)) }
  } else {
    are_clear(@steps, notes, lines.verdicts(notes))
  }

  claim every game: Game {
    if @follows_road(game, notes) { result is none }
  }

  verdicts = lines.verdicts(notes)
  var from = notes.here()
  for count, heading in @steps {
    invariant lead_to(@steps[..count], from, notes)
    invariant every i in 0..count { not is_known_false(@steps, i, notes, verdicts) }
    invariant every game: Game {
      if @follows_road(game, notes) {
        from == game.road().timbers[notes.trail.size - 1 + count].cell
      }
    }

    prove every game: Game {
      if @follows_road(game, notes) { obstacle(from, heading, notes, verdicts) is none }
    } by {
      notes_know_a_timber(game, notes.trail.size - 1 + count)
      notes_know_a_timber(game, notes.trail.size + count)
    }

    if obstacle(from, heading, notes, verdicts) is some(met) { return (count, met) }
    from = from.step(heading)
  }

  none
}

// A step leaves one cell before it enters the next, so the grain that it leaves is met first.
fn obstacle(from: Cell, heading: Heading, notes: Notes, verdicts: Map<Cell, Verdict>) -> Obstacle? {
  if notes.wood_at(from) is some(left) and left.grain.out != heading { return :grain }
  cell = from.step(heading)
  if notes.holes.has(cell) { return :hole }
  reading = try notes.reading_at(cell)
  entered = reading.wood else return :peat
  if verdicts[cell] == :stump { return :stump }
  if entered.grain.into != heading { :grain } else { none }
}

// Whether a road that has taken these steps could take `next`.
pub fn may_follow(steps: [Heading], next: Heading, straights: Size) -> Bool {
  // It never refuses the way that a real road goes on.
  claim every real: Road {
    if real.sets_out(steps) and real.terms.straights == straights {
      result or next != real.timbers[steps.size - 1].grain.out
    }
  }

  last = steps.last() else return true
  if next == last { return true }
  Grain { into: last, out: next }.is_gentle()
    and steps.last_items(straights + 1).all(step => step == last)
}
