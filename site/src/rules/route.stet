// The way that the player has staked out, and hasn't walked yet.
import ./hex { Cell, Heading }
import ./notes { Notes }
import ./road { Road }
import ./wood { Grain }

// It's kept as steps from where the walker stands, so it can't have a gap.
pub data Route { steps: List<Heading> = [] }

pub type Misfit = ashore | out_of_line | too_sharp

pub fn Route.stakes(self, from: Cell) -> List<Cell> {
  var cells = List<Cell>()
  for heading in @steps { cells.push((cells.last() else from).step(heading)) }
  cells
}

// Makes `cell` the end of the route: by pulling up the stakes beyond it, or else by adding a
// straight run. Only a shape that a road could have is accepted, which gives nothing away.
pub fn Route.end_at(edit self, cell: Cell, notes: Notes) {
  cells = [notes.here()] + @stakes(notes.here())
  if cells.find(cell) is some(count) {
    @steps.truncate(count)
    return
  }

  if not notes.terms.is_bog(cell) { fail Misfit.ashore }
  end = cells[cells.size - 1]
  heading = end.heading_to(cell) else fail Misfit.out_of_line
  if not may_follow(notes.headings() + @steps, heading, notes.terms.straights) {
    fail Misfit.too_sharp
  }

  @steps.grow_by(end.distance_to(cell), heading)
}

// Whether a road that has taken these steps could take `next`.
pub fn may_follow(steps: [Heading], next: Heading, straights: Size) -> Bool {
  // It never refuses the way that a real road goes on.
  claim every real: Road {
    if real.sets_out(steps) and real.terms.straights == straights {
      result or next != real.timbers[steps.size - 1].grain.out
    }
  }

  last = steps.last() else return true
  if next == last { return true }
  Grain { into: last, out: next }.is_gentle()
    and steps.last_items(straights + 1).all(step => step == last)
}
