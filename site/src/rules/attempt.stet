// A game together with the moves that are saved for it, so that neither can change without the
// other.
import ./game { Footing, Game }
import ./hex { Cell, Heading }
import ./holdings
import ./logbook { Entry, Logbook, Move }
import ./notes { Reading, Stock }
import ./replay { played, replay }
import ./score
import ./sites { Dig }
import ./wood { Wood }
import ./writing

pub type Attempt { pub readonly dig: Dig, pub readonly moves: List<Move>, pub readonly game: Game }
  claim played(@dig, @moves, @game.notes.stock) == @game

// A bog that the logbook doesn't have is begun at the shore.
pub fn Attempt.resume(book: Logbook, dig: Dig, stock: Stock? = none) -> Attempt {
  claim result.dig == dig and result.moves == book.moves_in(dig)
  claim result.game.notes.stock == stock

  moves = book.moves_in(dig)
  Attempt { dig, game: replay(dig, moves, stock), moves }
}

pub fn Attempt.probe(edit self, cell: Cell) -> Wood? {
  spec can_pay = old @game.in_hand() != 0 or old @game.notes.reading_at(cell) is not none
  claim succeeds
    == (old @game.outcome() == :under_way and old @game.notes.can_reach(cell) and can_pay)
  claim if fails { identical(self, old self) }
  claim if succeeds {
    @game.notes.reading_at(cell) == Reading { cell, wood: result }
  }

  claim @dig == old @dig and (old @moves).is_prefix_of(@moves)

  is_new = @game.notes.reading_at(cell) is none
  found = @game.probe(cell)
  if is_new { @moves.push(:probe(cell.nw, cell.ne)) }
  found
}

pub fn Attempt.step(edit self, heading: Heading) -> Footing {
  claim succeeds == (old @game.outcome() == :under_way)
  claim if succeeds {
    @dig == old @dig and @moves == old @moves + [Move.step(heading)]
  }

  claim if succeeds {
    (result == :firm) == (@game.notes.holes == old @game.notes.holes)
  }

  footing = @game.step(heading)
  @moves.push(:step(heading))
  footing
}

// Only an expedition's digs have a stock.
pub fn Attempt.is_leg(self) -> Bool { @game.notes.stock is not none }

pub fn Attempt.entry(self, par: Int) -> Entry {
  // The logbook gets the stars that the dig earned.
  claim result.score == score.of(@game, par)

  Entry { dig: @dig, moves: @moves, score: score.of(@game, par), is_leg: @is_leg() }
}

// A resumed dig is the dig that was left, unless another tab had already taken it some other way.
// Nothing calls this, since it's only here to be proved.
pub fn resumes_as_it_was_left(left: Attempt, par: Int, take book: Logbook) -> Bool {
  proved require book.moves_in(left.dig).is_prefix_of(left.moves)
  proved require holdings.admits(book, left.dig, left.is_leg())
  claim result

  writing.write(edit book, left.entry(par))
  Attempt.resume(book, left.dig, left.game.notes.stock) == left
}
