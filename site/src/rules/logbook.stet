// The record of every dig, as it's saved. It has a dig's moves, and not its game.
import json { Json }
import ./hex { Heading }
import ./score { Score }
import ./sites { Dig }

// No bog comes near this size. The limit keeps an edited save from overflowing a sum.
pub type Coordinate = Int where -1000 <= it <= 1000

pub type Move = probe(nw: Coordinate, ne: Coordinate) | step(Heading)
pub Move is Json

// The score is none until the dig is over. A leg is a dig that's part of an expedition.
pub data Entry { dig: Dig, moves: List<Move>, score: Score?, is_leg: Bool = false }
pub Entry is Json { omits_defaults = true }

// The entry that was played last comes first.
pub data Logbook { entries: List<Entry> = [] }
pub Logbook is Json

data RawLogbook { entries: List<json.RawJson> = [] }
RawLogbook is Json

// An entry that can't be read is left out, and costs no other.
pub fn from_text(text: Str) -> Logbook? {
  if json.try_decode<Logbook>(text) is some(whole) { return whole }
  raw = try json.try_decode<RawLogbook>(text)
  Logbook { entries: raw.entries.filter_map(entry => json.try_decode<Entry>(entry.text())) }
}

pub fn Logbook.entry_for(self, dig: Dig) -> read Entry? {
  @entries.first_where(other => other.dig == dig)
}

pub fn Logbook.moves_in(self, dig: Dig) -> List<Move> {
  entry = @entry_for(dig) else return []
  entry.moves
}

pub fn Logbook.is_dug(self, dig: Dig) -> Bool {
  @entry_for(dig) is some(entry) and not entry.moves.is_empty()
}
