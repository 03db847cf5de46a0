// What saving a dig does to the expeditions in a logbook. Nothing calls these functions, since
// they're only here to be proved.
import ./attempt { Attempt }
import ./holdings
import ./logbook { Logbook }
import ./score { Score }
import ./sites { BogNumber, Dig, Site }
import ./writing

// An expedition carries on just the probes that were in hand as a leg ended.
pub fn carries_what_was_in_hand(leg: Attempt, par: Size, take book: Logbook) -> Bool {
  proved require holdings.expedition(book, leg.dig.number).progress() == :under_way(leg.dig.site)
  proved require leg.game.notes.stock
    == holdings.expedition(book, leg.dig.number).arrival_at(leg.dig.site, par)?.stock()
  proved require leg.game.outcome() != :under_way and not leg.moves.is_empty()

  // Only a damaged save has a later leg already, which would be counted too.
  proved require every site: Site {
    Int(site) <= Int(leg.dig.site) or book.entry_for(Dig { ..leg.dig, site }) is none
  }

  claim result

  spec before = book
  entry = leg.entry(par)
  finished = entry.score else return false
  prove holdings.expedition(before, leg.dig.number).can_afford(finished)
  if not writing.write(edit book, entry) { return true }
  proof counts_a_new_leg(before, book, leg.dig, finished)
  holdings.expedition(book, leg.dig.number).left == leg.game.in_hand()
}

// No single dig changes any expedition, even in a bog that a lost one has freed.
pub fn leaves_expeditions_alone(
  single: Attempt,
  par: Int,
  take book: Logbook,
  number: BogNumber,
) -> Bool {
  proved require not single.is_leg()
  claim result

  before = holdings.expedition(book, number)
  writing.write(edit book, single.entry(par))
  holdings.expedition(book, number) == before
}

// A newly saved score makes its expedition one leg longer.
pub proof fn counts_a_new_leg(before: Logbook, later: Logbook, dig: Dig, finished: Score) {
  require holdings.expedition(before, dig.number).progress() == :under_way(dig.site)
  require holdings.expedition(before, dig.number).can_afford(finished)
  require holdings.has_begun(later, dig.number) and later.entry_for(dig)?.score == finished
  require every other: Dig {
    other == dig or later.entry_for(other) == before.entry_for(other)
  }

  require every site: Site {
    Int(site) <= Int(dig.site) or before.entry_for(Dig { ..dig, site }) is none
  }

  claim holdings.expedition(later, dig.number)
    .follows(holdings.expedition(before, dig.number), dig.site, finished)
}
