// Rebuilding a game from its saved moves. They're played again under the rules, so nothing that's
// been saved can break one.
import ./game { Game }
import ./hex { Cell }
import ./logbook { Move }
import ./notes { Stock }
import ./sites { Dig }

// These two are only for `played`. Their results are optional because a recursive spec can only
// call code that has some result even where it would panic.
fn after(take game: Game, move: Move) -> Game? {
  match move {
    :probe(nw, ne) => _ = game.probe(Cell { nw, ne }) catch _ { return game }
    :step(heading) => _ = game.step(heading) catch _ { return game }
  }

  game
}

fn opening(dig: Dig, stock: Stock?) -> Game? { Game(dig.bog(), stock) }

// The game that comes of making these moves in turn.
pub spec fn played(dig: Dig, moves: [Move], stock: Stock?) -> Game? {
  last = moves.last() else return opening(dig, stock)
  after(try played(dig, moves[..moves.size - 1], stock), last)
}

// A move that the rules refuse is left out.
pub fn replay(dig: Dig, moves: [Move], stock: Stock? = none) -> Game {
  claim played(dig, moves, stock) == result and result.notes.stock == stock

  var game = Game(dig.bog(), stock)
  for done, move in moves {
    invariant played(dig, moves[..done], stock) == game and game.notes.stock == stock

    match move {
      :probe(nw, ne) => _ = game.probe(Cell { nw, ne }) catch _ { continue }
      :step(heading) => _ = game.step(heading) catch _ { continue }
    }
  }

  game
}
