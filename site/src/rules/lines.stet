// The lines that the road could still take from the walker's feet, as far as the rod reaches.
// The code here is given only the notes, so each claim is about every game that has those notes.
import ./game { Game, notes_know_a_timber, verdicts_are_true }
import ./hex { Cell, Heading }
import ./notes { Notes, Verdict }
import ./road
import ./route
import ./wood { Grain, Wood }

// A line that explains a piece of wood is this many times likelier than one that needs a stump
// there.
const odds_against_a_stump = 8.0

pub data Piece { cell: Cell, grain: Grain }

// Its first piece is underfoot. The weights of two lines say how likely each is beside the other.
pub data Line { pieces: List<Piece>, weight: F64 }

// Whether the line is the real road, for `count` cells from the one underfoot or else to the shore.
pub spec fn Line.is_real(self, game: Game, count: Int) -> Bool {
  (timbers, underfoot) = (game.road().timbers, game.notes.trail.size - 1)
  @pieces.size == min(count, timbers.size - underfoot) and every i in 0..@pieces.size {
    @pieces[i].cell == timbers[underfoot + i].cell
      and @pieces[i].grain == timbers[underfoot + i].grain
  }
}

pub spec fn has_the_road(open: [Line], game: Game) -> Bool {
  any line in open { line.is_real(game, game.notes.terms.reach + 1) }
}

spec fn Line.is_right_so_far(self, game: Game, notes: Notes) -> Bool {
  game.notes == notes and @is_real(game, @pieces.size)
}

pub fn possible(notes: Notes) -> List<Line> {
  // The real road is always among them.
  claim every game: Game {
    if game.notes == notes and not notes.is_across { has_the_road(result, game) }
  }

  if notes.is_across { return [] }
  var lines: List<Line> = [Line { pieces: [], weight: 1.0 }]
  for count in 0..notes.terms.reach + 1 {
    invariant every game: Game {
      if game.notes == notes {
        any line in lines { line.is_real(game, count) }
      }
    }

    lines = lines.flat_map(line => line.continuations(notes))
  }

  lines.filter(
    line => line.pieces.size > 1 and line.is_steady(notes) and line.misses_no_timber(notes)
  )
}

pub fn Line.grain_at(self, cell: Cell) -> Grain? {
  @pieces.first_where(piece => piece.cell == cell)?.grain
}

// The cell that the line runs into after its last piece.
fn Line.next_cell(self, notes: Notes) -> Cell {
  last = @pieces.last() else return notes.here()
  last.cell.step(last.grain.out)
}

// The ways to add one more piece that agree with what's known about its cell.
fn Line.continuations(self, notes: Notes) -> List<Line> {
  claim every game: Game {
    if @is_right_so_far(game, notes) {
      any longer in result { longer.is_real(game, @pieces.size + 1) }
    }
  }

  cell = @next_cell(notes)
  if not notes.terms.is_bog(cell) { return [self] }

  steps = notes.headings() + @pieces.map(piece => piece.grain.out)
  outs = Heading.all.filter(out => route.may_follow(steps, out, notes.terms.straights))
  pieces = outs.map(out => Piece { cell, grain: Grain { into: steps[steps.size - 1], out } })
  fitting = pieces.filter(piece => piece.fits(notes))

  // The road's next timber gets through each of those filters.
  prove every game: Game {
    if @is_right_so_far(game, notes) {
      cell == game.road().timbers[steps.size - 1].cell
        and fitting.has(Piece { cell, grain: game.road().timbers[steps.size - 1].grain })
    }
  } by {
    prove steps.size <= game.road().timbers.size
    spec timber = game.road().timbers[steps.size - 1]
    prove cell == timber.cell
    prove game.road().sets_out(steps)
    prove outs.has(timber.grain.out)
    prove pieces.has(Piece { cell, grain: timber.grain })
  }

  fitting.map(piece => {
    support = if notes.wood_at(cell) is none { 1.0 } else { odds_against_a_stump }
    Line { pieces: @pieces + [piece], weight: @weight * chance(piece.grain, outs.size) * support }
  })
}

// How often a road takes this grain, when it has so many to choose from.
fn chance(grain: Grain, choices: Int) -> F64 {
  if choices == 1 { return 1.0 }
  bending = F64(road.bend_percent) / 100.0
  if grain.is_bend() { bending / F64(choices - 1) } else { 1.0 - bending }
}

fn Piece.fits(self, notes: Notes) -> Bool {
  claim every game: Game {
    every timber in game.road().timbers {
      if game.notes == notes and timber.cell == @cell and timber.grain == @grain { result }
    }
  }

  prove every game: Game {
    every index, timber in game.road().timbers { is_uncontradicted(timber, game.notes) }
  } by {
    nothing_contradicts_a_timber(game, index)
  }

  if notes.wood_at(@cell) is some(found) and found.grain != @grain { return false }
  ahead = @cell.step(@grain.out)
  if notes.holes.has(ahead) { return false }
  reading = notes.reading_at(ahead) else return true
  reading.wood is some(next) and next.grain.into == @grain.out and notes.verdict(next) != :stump
}

// Whether the depths that are known along the trail and the line change slowly enough.
fn Line.is_steady(self, notes: Notes) -> Bool {
  claim every game: Game {
    if @is_right_so_far(game, notes) { result }
  }

  var last_known: (Int, Int)? = none
  for index, cell in notes.trail + @pieces[1..].map(piece => piece.cell) {
    invariant every game: Game {
      if @is_right_so_far(game, notes) and last_known is some((earlier, depth)) {
        0 <= earlier < index and depth == game.road().timbers[earlier].depth
      }
    }

    found = notes.wood_at(cell) else continue
    prove every game: Game {
      if @is_right_so_far(game, notes) { found == game.road().timbers[index] }
    } by {
      prove index < game.road().timbers.size and cell == game.road().timbers[index].cell
      notes_know_a_timber(game, index)
    }

    if last_known is some((earlier, depth)) {
      prove every game: Game {
        if @is_right_so_far(game, notes) {
          (found.depth - depth).abs() <= road.most_drift * (index - earlier)
        }
      } by {
        road.drift_adds_up(game.road(), earlier, index)
      }

      if (found.depth - depth).abs() > road.most_drift * (index - earlier) { return false }
    }

    last_known = (index, found.depth)
  }

  true
}

fn Line.misses_no_timber(self, notes: Notes) -> Bool {
  claim every game: Game {
    if @is_right_so_far(game, notes) { result }
  }

  notes.finds().all(found => notes.verdict(found) != :timber or @has_room_for(found.cell, notes))
}

// Whether the cell has been walked already, is on the line, or could be still to come.
fn Line.has_room_for(self, cell: Cell, notes: Notes) -> Bool {
  claim every game: Game {
    if @is_right_so_far(game, notes) and game.road().has(cell) { result }
  }

  next = @next_cell(notes)
  notes.trail.has(cell)
    or @grain_at(cell) is not none
    or (cell.nw >= next.nw and cell.ne >= next.ne)
}

// How much of a piece is certainly road, and so is drawn in gold.
pub type SurePart = whole | up_to_middle | nothing

// A piece is sure as far as its cell's middle if every line comes into that cell the same way.
pub fn sure_part(piece: Piece, open: [Line]) -> SurePart {
  claim every game: Game {
    if has_the_road(open, game) and result != :nothing {
      any timber in game.road().timbers {
        timber.cell == piece.cell
          and timber.grain.into == piece.grain.into
          and (result == :up_to_middle or timber.grain.out == piece.grain.out)
      }
    }
  }

  if open.all(line => line.pieces.has(piece)) { return :whole }
  if open.any(line => line.grain_at(piece.cell)?.into != piece.grain.into) { return :nothing }
  :up_to_middle
}

// A verdict on each find. Where its ends leave a doubt, the rules of bend and depth may not.
pub fn verdicts(notes: Notes) -> Map<Cell, Verdict> {
  claim every game: Game {
    every cell, verdict in result {
      if game.notes == notes { game.bears_out(verdict, cell) }
    }
  }

  // Every find has one, and it's in no doubt once an end of its grain has been probed.
  claim every found in notes.finds() { result.has(found.cell) }
  claim every game: Game {
    every found in notes.finds() {
      if game.notes == notes and notes.readings.any(end => found.leads_to(end.cell)) {
        result.get(found.cell) != :unsure
      }
    }
  }

  open = possible(notes)
  Map.of(notes.finds(), found => (found.cell, judge(found, notes, open)))
}

pub data Settled { cell: Cell, is_road: Bool }

// The finds that a move has taken out of doubt, in the order that they were found.
pub fn newly_settled(before: Notes, after: Notes) -> List<Settled> {
  claim every game: Game {
    every find in result {
      if game.notes == after {
        game.bears_out(if find.is_road { :timber } else { :stump }, find.cell)
      }
    }
  }

  claim every found in before.finds() {
    result.any(find => find.cell == found.cell)
      == (verdicts(before)[found.cell] == :unsure and verdicts(after)[found.cell] != :unsure)
  }

  (earlier, later) = (verdicts(before), verdicts(after))
  before.finds()
    .filter(found => earlier[found.cell] == :unsure and later[found.cell] != :unsure)
    .map(found => Settled { cell: found.cell, is_road: later[found.cell] == :timber })
}

fn judge(found: Wood, notes: Notes, open: [Line]) -> Verdict {
  claim every game: Game {
    if game.notes == notes
        and game.buried().probe(found.cell) == found
        and (if notes.is_across { open.is_empty() } else { has_the_road(open, game) }) {
      game.bears_out(result, found.cell)
    }
  }

  by_ends = notes.verdict(found)
  if by_ends != :unsure {
    prove every game: Game {
      if game.notes == notes and game.buried().probe(found.cell) == found {
        game.bears_out(by_ends, found.cell)
      }
    } by {
      verdicts_are_true(game, found)
    }

    return by_ends
  }

  if not open.any(line => line.has_room_for(found.cell, notes)) { return :stump }
  if not open.all(line => line.grain_at(found.cell) is not none) { return :unsure }
  prove every line in open {
    any piece in line.pieces { piece.cell == found.cell }
  }

  prove every game: Game {
    if has_the_road(open, game) { game.road().has(found.cell) }
  }

  :timber
}

// Whether all that's known of the timber's cell, and of the one ahead, agrees with it.
spec fn is_uncontradicted(timber: Wood, notes: Notes) -> Bool {
  (if notes.wood_at(timber.cell) is some(found) { found == timber })
    and not notes.holes.has(timber.ahead())
    and if notes.reading_at(timber.ahead()) is some(reading) {
      reading.wood is some(next)
        and next.grain.into == timber.grain.out
        and notes.verdict(next) != :stump
    }
}

proof fn nothing_contradicts_a_timber(game: Game, index: Int) {
  require 0 <= index < game.road().timbers.size
  claim is_uncontradicted(game.road().timbers[index], game.notes)

  // Its own cell holds this timber, and the cell ahead holds the next or is ashore.
  notes_know_a_timber(game, index)
  if index + 1 < game.road().timbers.size { notes_know_a_timber(game, index + 1) }
}
