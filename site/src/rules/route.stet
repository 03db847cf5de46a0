// The way that the player has staked out, and hasn't walked yet.
import ./hex { Cell, Heading }
import ./lines
import ./notes { Notes, Verdict }
import ./road { Road }
import ./wood { Grain }

// It's kept as steps from where the walker stands, so it can't have a gap.
pub data Route { steps: List<Heading> = [] }

// What the player has been shown that makes a step false.
pub type Obstacle = hole | peat | stump | grain

pub type Misfit = ashore | out_of_line | too_sharp | blocked(Obstacle)

pub fn Route.stakes(self, from: Cell) -> List<Cell> {
  var cells = List<Cell>()
  for heading in @steps { cells.push((cells.last() else from).step(heading)) }
  cells
}

// Makes `cell` the end of the route: by pulling up the stakes beyond it, or else by adding a
// straight run. It has to be a shape that a road could have, and not known to be false. The notes
// settle both, so a refusal gives nothing away.
pub fn Route.end_at(edit self, cell: Cell, notes: Notes) {
  cells = [notes.here()] + @stakes(notes.here())
  if cells.find(cell) is some(count) {
    @steps.truncate(count)
    return
  }

  if not notes.terms.is_bog(cell) { fail Misfit.ashore }
  end = cells[cells.size - 1]
  heading = end.heading_to(cell) else fail Misfit.out_of_line
  if not may_follow(notes.headings() + @steps, heading, notes.terms.straights) {
    fail Misfit.too_sharp
  }

  longer = Route { steps: @steps + List.filled(end.distance_to(cell), heading) }
  if longer.first_obstacle(notes) is some((_, met)) { fail Misfit.blocked(met) }
  self = longer
}

// A drag wobbles, so it may move the last stake to get a shape that fits.
pub fn Route.dragged_to(self, cell: Cell, notes: Notes) -> Route {
  var trial = self
  trial.end_at(cell, notes) catch reason {
    if reason is :blocked(_) { fail reason }
    trial.steps.pop()
    trial.end_at(cell, notes)
  }

  trial
}

// Keeps the longest start of the route that could still be staked, and returns how many came up.
pub fn Route.pull_up_false_stakes(edit self, notes: Notes) -> Int {
  (kept, _) = @first_obstacle(notes) else return 0
  pulled = @steps.size - kept
  @steps.truncate(kept)
  pulled
}

// The first step that's known to be false: how many come before it, and what it meets.
fn Route.first_obstacle(self, notes: Notes) -> (Int, Obstacle)? {
  verdicts = lines.verdicts(notes)
  var from = notes.here()
  for count, heading in @steps {
    if obstacle(from, heading, notes, verdicts) is some(met) { return (count, met) }
    from = from.step(heading)
  }

  none
}

// A step leaves one cell before it enters the next, so the grain that it leaves is met first.
fn obstacle(from: Cell, heading: Heading, notes: Notes, verdicts: Map<Cell, Verdict>) -> Obstacle? {
  if notes.wood_at(from) is some(left) and left.grain.out != heading { return :grain }
  cell = from.step(heading)
  if notes.holes.has(cell) { return :hole }
  reading = try notes.reading_at(cell)
  entered = reading.wood else return :peat
  if verdicts[cell] == :stump { return :stump }
  if entered.grain.into != heading { :grain } else { none }
}

// Whether a road that has taken these steps could take `next`.
pub fn may_follow(steps: [Heading], next: Heading, straights: Size) -> Bool {
  // It never refuses the way that a real road goes on.
  claim every real: Road {
    if real.sets_out(steps) and real.terms.straights == straights {
      result or next != real.timbers[steps.size - 1].grain.out
    }
  }

  last = steps.last() else return true
  if next == last { return true }
  Grain { into: last, out: next }.is_gentle()
    and steps.last_items(straights + 1).all(step => step == last)
}
