// A game together with the moves that are saved for it, so that neither can change without the
// other.
import ./game { Footing, Game }
import ./hex { Cell, Heading }
import ./logbook { Entry, Logbook, Move }
import ./notes { Reading, Stock }
import ./replay { played, replay }
import ./score
import ./sites { BogNumber, Dig, Site }
import ./wood { Wood }

pub type Attempt { pub readonly dig: Dig, pub readonly moves: List<Move>, pub readonly game: Game }
  claim played(@dig, @moves, @game.notes.stock) == @game

// A bog that the logbook doesn't have is begun at the shore.
pub fn Attempt.resume(book: Logbook, dig: Dig, stock: Stock? = none) -> Attempt {
  claim result.dig == dig and result.moves == book.moves_in(dig)
  claim result.game.notes.stock == stock

  moves = book.moves_in(dig)
  Attempt { dig, game: replay(dig, moves, stock), moves }
}

pub fn Attempt.probe(edit self, cell: Cell) -> Wood? {
  spec can_pay = old @game.in_hand() != 0 or old @game.notes.reading_at(cell) is not none
  claim succeeds
    == (old @game.outcome() == :under_way and old @game.notes.can_reach(cell) and can_pay)
  claim if fails { identical(self, old self) }
  claim if succeeds {
    @game.notes.reading_at(cell) == Reading { cell, wood: result }
  }

  claim @dig == old @dig and (old @moves).is_prefix_of(@moves)

  is_new = @game.notes.reading_at(cell) is none
  found = @game.probe(cell)
  if is_new { @moves.push(:probe(cell.nw, cell.ne)) }
  found
}

pub fn Attempt.step(edit self, heading: Heading) -> Footing {
  claim succeeds == (old @game.outcome() == :under_way)
  claim if succeeds {
    @dig == old @dig and @moves == old @moves + [Move.step(heading)]
  }

  claim if succeeds {
    (result == :firm) == (@game.notes.holes == old @game.notes.holes)
  }

  footing = @game.step(heading)
  @moves.push(:step(heading))
  footing
}

// Only an expedition's digs have a stock.
pub fn Attempt.is_leg(self) -> Bool { @game.notes.stock is not none }

pub fn Attempt.entry(self, par: Int) -> Entry {
  // The logbook gets the stars that the dig earned.
  claim result.score == score.of(@game, par)

  Entry { dig: @dig, moves: @moves, score: score.of(@game, par), is_leg: @is_leg() }
}

// A resumed dig is the dig that was left, unless another tab had already taken it some other way.
// Nothing calls this, since it's only here to be proved.
pub fn resumes_as_it_was_left(left: Attempt, par: Int, take book: Logbook) -> Bool {
  proved require book.moves_in(left.dig).is_prefix_of(left.moves)
  proved require book.admits(left.dig, left.is_leg())
  claim result

  book.write(left.entry(par))
  Attempt.resume(book, left.dig, left.game.notes.stock) == left
}

// An expedition carries on just the probes that were in hand as a leg ended. This too is only here
// to be proved.
pub fn carries_what_was_in_hand(leg: Attempt, par: Size, take book: Logbook) -> Bool {
  proved require book.expedition(leg.dig.number).progress() == :under_way(leg.dig.site)
  proved require leg.game.notes.stock
    == book.expedition(leg.dig.number).arrival_at(leg.dig.site, par)?.stock()
  proved require leg.game.outcome() != :under_way and not leg.moves.is_empty()

  // Only a damaged save has a later leg already, which would be counted too.
  proved require every site: Site {
    Int(site) <= Int(leg.dig.site) or book.entry_for(Dig { ..leg.dig, site }) is none
  }

  claim result

  spec before = book
  entry = leg.entry(par)
  finished = entry.score else return false
  prove before.expedition(leg.dig.number).can_afford(finished)
  if not book.write(entry) { return true }
  proof logbook.counts_a_new_leg(before, book, leg.dig, finished)
  book.expedition(leg.dig.number).left == leg.game.in_hand()
}

// No single dig changes any expedition, even in a bog that a lost one has freed.
pub fn leaves_expeditions_alone(
  single: Attempt,
  par: Int,
  take book: Logbook,
  number: BogNumber,
) -> Bool {
  proved require not single.is_leg()
  claim result

  before = book.expedition(number)
  book.write(single.entry(par))
  book.expedition(number) == before
}
