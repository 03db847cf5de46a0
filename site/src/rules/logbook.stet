// The record of every dig, as it's saved. It has a dig's moves, and not its game.
import json { Json }
import ./expedition { Expedition }
import ./hex { Heading }
import ./score { Score }
import ./sites { BogNumber, Dig, Site }

// No bog comes near this size. The limit keeps an edited save from overflowing a sum.
pub type Coordinate = Int where -1000 <= it <= 1000

pub type Move = probe(nw: Coordinate, ne: Coordinate) | step(Heading)
pub Move is Json

// The score is none until the dig is over. A leg is a dig that's part of an expedition.
pub data Entry { dig: Dig, moves: List<Move>, score: Score?, is_leg: Bool = false }
pub Entry is Json { omits_defaults = true }

// The entry that was played last comes first.
pub data Logbook { entries: List<Entry> = [] }
pub Logbook is Json

data RawLogbook { entries: List<json.RawJson> = [] }
RawLogbook is Json

// An entry that can't be read is left out, and costs no other.
pub fn from_text(text: Str) -> Logbook? {
  if json.try_decode<Logbook>(text) is some(whole) { return whole }
  raw = try json.try_decode<RawLogbook>(text)
  Logbook { entries: raw.entries.filter_map(entry => json.try_decode<Entry>(entry.text())) }
}

// An entry is refused if it doesn't carry on from the one that's here, or its bog isn't open to
// that kind of dig. It comes from a tab that has missed another's moves, and would undo them.
pub fn Logbook.write(edit self, take entry: Entry) -> ignorable Bool {
  spec written = old entry
  spec carries_on = (old self).moves_in(written.dig).is_prefix_of(written.moves)
  claim result == (carries_on and (old self).admits(written.dig, written.is_leg))
  claim if result {
    @entries.first() == written and @moves_in(written.dig) == written.moves
  } else {
    identical(self, old self)
  }

  claim every dig: Dig {
    dig == written.dig or @moves_in(dig) == (old self).moves_in(dig)
  }

  // Every other dig keeps its whole entry, and so its stars.
  claim every other in old @entries { other.dig == written.dig or @entries.has(other) }
  claim every dig: Dig {
    dig == written.dig or @entry_for(dig) == (old self).entry_for(dig)
  }

  // An expedition begins only if none of its bogs has been dug, and then stays begun.
  claim every number: BogNumber {
    if (old self).has_begun(number) {
      @has_begun(number)
    } else if @has_begun(number) {
      every site: Site { (old self).moves_in(Dig { site, number }).is_empty() }
    }
  }

  // No probe or step is ever taken back.
  claim every dig: Dig { (old self).moves_in(dig).is_prefix_of(@moves_in(dig)) }

  if not entry.moves.starts_with(@moves_in(entry.dig)) { return false }
  if not @admits(entry.dig, entry.is_leg) { return false }
  @entries.retain(other => other.dig != entry.dig)
  @entries.insert(0, entry)
  true
}

pub fn Logbook.entry_for(self, dig: Dig) -> read Entry? {
  @entries.first_where(other => other.dig == dig)
}

pub fn Logbook.moves_in(self, dig: Dig) -> List<Move> {
  entry = @entry_for(dig) else return []
  entry.moves
}

pub fn Logbook.is_dug(self, dig: Dig) -> Bool {
  @entry_for(dig) is some(entry) and not entry.moves.is_empty()
}

pub fn Logbook.has_begun(self, number: BogNumber) -> Bool {
  @entry_for(Dig { site: :moor, number }) is some(entry)
    and entry.is_leg
    and not entry.moves.is_empty()
}

// An expedition can begin only while this is none.
pub fn Logbook.first_dug(self, number: BogNumber) -> Dig? {
  claim (result is none) == every site: Site { @moves_in(Dig { site, number }).is_empty() }

  Dig { site: try Site.all.first_where(site => @is_dug(Dig { site, number })), number }
}

// One that hasn't begun stands at the near shore of the moor.
pub fn Logbook.expedition(self, number: BogNumber) -> Expedition {
  if not @has_begun(number) { return Expedition(number) }
  past_moor = @with_leg(Expedition(number), :moor)
  past_fen = @with_leg(past_moor, :fen)
  past_moss = @with_leg(past_fen, :moss)
  @with_leg(past_moss, :forest)
}

// Adds this site's bog, if the expedition has reached it and it's finished.
fn Logbook.with_leg(self, take journey: Expedition, site: Site) -> Expedition {
  spec before = old journey
  claim result.number == before.number
  claim if before.progress() == :under_way(site)
      and @entry_for(Dig { site, number: before.number })?.score is some(finished)
      and before.can_afford(finished) {
    result.follows(before, site, finished)
  } else {
    identical(result, before)
  }

  if journey.progress() != :under_way(site) { return journey }
  finished = @entry_for(Dig { site, number: journey.number })?.score else return journey
  _ = journey.finish_leg(finished)
  journey
}

pub proof fn counts_a_new_leg(before: Logbook, later: Logbook, dig: Dig, finished: Score) {
  require before.expedition(dig.number).progress() == :under_way(dig.site)
  require before.expedition(dig.number).can_afford(finished)
  require later.has_begun(dig.number) and later.entry_for(dig)?.score == finished
  require every other: Dig {
    other == dig or later.entry_for(other) == before.entry_for(other)
  }

  require every site: Site {
    Int(site) <= Int(dig.site) or before.entry_for(Dig { ..dig, site }) is none
  }

  claim later.expedition(dig.number).follows(before.expedition(dig.number), dig.site, finished)
}

// All that have begun. Grouping the entries saves searching a long logbook for each one.
pub fn Logbook.expeditions(self) -> List<Expedition> {
  var begun = List<Expedition>()
  for number, entries in @entries.group_by(entry => entry.dig.number) {
    page = Logbook { entries }
    if page.has_begun(number) { begun.push(page.expedition(number)) }
  }

  begun
}

// The numbers of the expeditions that can begin.
pub fn Logbook.untouched_numbers(self) -> List<BogNumber> {
  claim every number in result { @first_dug(number) is none }

  dug = Set.of(@entries.filter(entry => not entry.moves.is_empty()).map(entry => entry.dig.number))
  all: List<BogNumber> = List.filled_by(sites.last_number, index => index + 1)
  all.filter(number => not dug.has(number))
}

// Whether an expedition has taken this bog, or may yet reach it.
pub fn Logbook.holds(self, dig: Dig) -> Bool {
  if not @has_begun(dig.number) { return false }
  not (@expedition(dig.number).progress() is :lost(site) and Int(site) < Int(dig.site))
}

// Whether this bog may be dug or shown as a leg of its expedition, or else as a single dig.
pub fn Logbook.admits(self, dig: Dig, is_leg: Bool) -> Bool {
  if not is_leg { return not @holds(dig) }
  if not @has_begun(dig.number) { return dig.site == :moor and @first_dug(dig.number) is none }
  Int(dig.site) <= Int(@expedition(dig.number).stands_at().site)
}

// The first bog of a site that's neither dug nor held, going round from the one after `number`.
pub fn Logbook.untouched(self, site: Site, number: Size) -> Dig {
  claim result.site == site
  claim (@moves_in(result).is_empty() and not @holds(result)) or every other: BogNumber {
    @is_dug(Dig { site, number: other }) or @holds(Dig { site, number: other })
  }

  for offset in 0..sites.last_number {
    invariant every other: BogNumber {
      (other - 1 - number).floor_mod(sites.last_number) >= offset
        or @is_dug(Dig { site, number: other })
        or @holds(Dig { site, number: other })
    }

    dig = Dig { site, number: (number + offset) % sites.last_number + 1 }
    if not @is_dug(dig) and not @holds(dig) { return dig }
  }

  Dig { site, number: 1 }
}
