// A surveyor who skips ahead, but never steps on a guess. Her count of probes sets the par.
import ./bog { Bog }
import ./game { Game }
import ./hex { Cell, Heading }
import ./lines { Line }
import ./notes { Notes }
import ./sites { Dig }

// Par allows this many more probes than she needs, since she works out the odds and a player won't.
const allowance = 1

type Advice = probe(Cell) | step(Heading)

fn advise(notes: Notes) -> Advice {
  claim every game: Game {
    if game.notes == notes and result is :step(heading) {
      game.road().has(notes.here().step(heading))
    }
  }

  open = lines.possible(notes)
  heading = open[0].pieces[0].grain.out
  if open.all(line => line.pieces[0].grain.out == heading) {
    // One of those lines is the real road, so this is the way to its next timber.
    prove every game: Game {
      if game.notes == notes {
        game.road().timbers[notes.trail.size - 1].grain.out == heading
          and game.road().timbers[notes.trail.size].cell == notes.here().step(heading)
      }
    }

    return :step(heading)
  }

  cells = Set.of(open.flat_map(line => line.pieces.map(piece => piece.cell)))
  untried = cells.keys().filter(cell => notes.reading_at(cell) is none)
  :probe(untried.min_by(cell => doubt_left(open, cell)) else panic("lines differ in some cell"))
}

// This grows with the weight of the lines that can be expected to survive a probe of the cell.
fn doubt_left(open: [Line], cell: Cell) -> F64 {
  var doubt = 0.0
  for _, alike in open.group_by(line => line.grain_at(cell)) {
    weight = alike.sum(line => line.weight)
    doubt += weight * weight
  }

  doubt
}

fn cross(take bog: Bog) -> Game {
  claim identical(result.buried(), old bog)
    and result.notes.is_across
    and result.notes.holes.is_empty()

  var game = Game(bog)
  while game.outcome() == :under_way {
    invariant identical(game.buried(), old bog) and game.notes.holes.is_empty()

    match advise(game.notes) {
      :probe(cell) => _ = game.probe(cell) catch _ { panic("her lines are within reach") }
      :step(heading) => _ = game.step(heading) catch _ { panic("the game is under way") }
    }
  }

  game
}

pub fn par(dig: Dig) -> Int {
  // This very bog can be crossed with both boots, and a probe to spare.
  claim any game: Game {
    game.buried() == dig.bog()
      and game.notes.is_across
      and game.notes.holes.is_empty()
      and game.probes_used() + 1 == result
  }

  cross(dig.bog()).probes_used() + allowance
}
