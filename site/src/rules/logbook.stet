// The record of every dig. Only the moves are kept, and a game is rebuilt by playing them again, so
// nothing that's been saved can break a rule.
import json { Json }
import ./game { Game }
import ./hex { Cell, Heading }
import ./notes { Stock }
import ./score { Score }
import ./sites { Dig, Site }

// No bog comes near this size. The limit keeps an edited save from overflowing a sum.
pub type Coordinate = Int where -1000 <= it <= 1000

pub type Move = probe(nw: Coordinate, ne: Coordinate) | step(Heading)
pub Move is Json

// The score is none until the dig is over.
pub data Entry { dig: Dig, moves: List<Move>, score: Score? }
pub Entry is Json

// The entry that was played last comes first.
pub data Logbook { entries: List<Entry> = [] }
pub Logbook is Json

data RawLogbook { entries: List<json.RawJson> = [] }
RawLogbook is Json

// An entry that can't be read is left out, and costs no other.
pub fn from_text(text: Str) -> Logbook? {
  if json.try_decode<Logbook>(text) is some(whole) { return whole }
  raw = try json.try_decode<RawLogbook>(text)
  Logbook { entries: raw.entries.filter_map(entry => json.try_decode<Entry>(entry.text())) }
}

// An entry that doesn't carry on from the one that's here is ignored. It comes from a tab that has
// missed another's moves, and would undo them.
pub fn Logbook.write(edit self, take entry: Entry) {
  spec written = old entry
  claim if (old self).moves_in(written.dig).is_prefix_of(written.moves) {
    @entries.first() == written and @moves_in(written.dig) == written.moves
  } else {
    identical(self, old self)
  }

  claim every dig: Dig {
    dig == written.dig or @moves_in(dig) == (old self).moves_in(dig)
  }

  // Every other dig keeps its whole entry, and so its stars.
  claim every other in old @entries { other.dig == written.dig or @entries.has(other) }

  // No probe or step is ever taken back.
  claim every dig: Dig { (old self).moves_in(dig).is_prefix_of(@moves_in(dig)) }

  if not entry.moves.starts_with(@moves_in(entry.dig)) { return }
  @entries.retain(other => other.dig != entry.dig)
  @entries.insert(0, entry)
}

pub fn Logbook.moves_in(self, dig: Dig) -> List<Move> {
  entry = @entries.first_where(other => other.dig == dig) else return []
  entry.moves
}

pub fn Logbook.most_stars(self, site: Site) -> Int {
  @entries.filter(entry => entry.dig.site == site).filter_map(entry => entry.score?.stars()).max()
    else 0
}

// The first bog of a site that hasn't been dug, going round from the one after `number`.
pub fn Logbook.untouched(self, site: Site, number: Size) -> Dig {
  for offset in 0..sites.last_number {
    dig = Dig { site, number: (number + offset) % sites.last_number + 1 }
    if @moves_in(dig).is_empty() { return dig }
  }

  Dig { site, number: 1 }
}

// These two are only for `played`. Their results are optional because a recursive spec can only
// call code that has some result even where it would panic.
fn after(take game: Game, move: Move) -> Game? {
  match move {
    :probe(nw, ne) => _ = game.probe(Cell { nw, ne }) catch _ { return game }
    :step(heading) => _ = game.step(heading) catch _ { return game }
  }

  game
}

fn opening(dig: Dig, stock: Stock?) -> Game? { Game(dig.bog(), stock) }

// The game that comes of making these moves in turn.
pub spec fn played(dig: Dig, moves: [Move], stock: Stock?) -> Game? {
  last = moves.last() else return opening(dig, stock)
  after(try played(dig, moves[..moves.size - 1], stock), last)
}

// A move that the rules refuse is left out.
pub fn replay(dig: Dig, moves: [Move], stock: Stock? = none) -> Game {
  claim played(dig, moves, stock) == result and result.notes.stock == stock

  var game = Game(dig.bog(), stock)
  for done, move in moves {
    invariant played(dig, moves[..done], stock) == game and game.notes.stock == stock

    match move {
      :probe(nw, ne) => _ = game.probe(Cell { nw, ne }) catch _ { continue }
      :step(heading) => _ = game.step(heading) catch _ { continue }
    }
  }

  game
}
