// The expeditions in a logbook, which bogs they hold, and which are left to dig.
import ./expedition { Expedition }
import ./logbook { Logbook }
import ./sites { BogNumber, Dig, Site }

pub fn has_begun(book: Logbook, number: BogNumber) -> Bool {
  book.entry_for(Dig { site: :moor, number }) is some(entry)
    and entry.is_leg
    and not entry.moves.is_empty()
}

// An expedition can begin only while this is none.
pub fn first_dug(book: Logbook, number: BogNumber) -> Dig? {
  claim (result is none) == every site: Site { book.moves_in(Dig { site, number }).is_empty() }

  Dig { site: try Site.all.first_where(site => book.is_dug(Dig { site, number })), number }
}

// One that hasn't begun stands at the near shore of the moor.
pub fn expedition(book: Logbook, number: BogNumber) -> Expedition {
  if not has_begun(book, number) { return Expedition(number) }
  var so_far = Expedition(number)
  for site in Site.all { so_far = with_leg(book, so_far, site) }
  so_far
}

// Adds this site's bog, if the expedition has reached it and it's finished.
fn with_leg(book: Logbook, take expedition: Expedition, site: Site) -> Expedition {
  spec before = old expedition
  claim result.number == before.number
  claim if before.progress() == :under_way(site)
      and book.entry_for(Dig { site, number: before.number })?.score is some(finished)
      and before.can_afford(finished) {
    result.follows(before, site, finished)
  } else {
    identical(result, before)
  }

  if expedition.progress() != :under_way(site) { return expedition }
  finished = book.entry_for(Dig { site, number: expedition.number })?.score else return expedition
  _ = expedition.finish_leg(finished)
  expedition
}

// All that have begun. Grouping the entries saves searching a long logbook for each one.
pub fn expeditions(book: Logbook) -> List<Expedition> {
  var begun = List<Expedition>()
  for number, entries in book.entries.group_by(entry => entry.dig.number) {
    page = Logbook { entries }
    if has_begun(page, number) { begun.push(expedition(page, number)) }
  }

  begun
}

// The numbers of the expeditions that can begin.
pub fn untouched_expeditions(book: Logbook) -> List<BogNumber> {
  claim every number in result { first_dug(book, number) is none }

  dug = Set.of(
    book.entries.filter(entry => not entry.moves.is_empty()).map(entry => entry.dig.number)
  )
  all: List<BogNumber> = List.filled_by(sites.last_number, index => index + 1)
  all.filter(number => not dug.has(number))
}

// Whether an expedition has taken this bog, or may yet reach it.
pub fn holds(book: Logbook, dig: Dig) -> Bool {
  if not has_begun(book, dig.number) { return false }
  not (expedition(book, dig.number).progress() is :lost(site) and Int(site) < Int(dig.site))
}

// Whether this bog may be dug or shown as a leg of its expedition, or else as a single dig.
pub fn admits(book: Logbook, dig: Dig, is_leg: Bool) -> Bool {
  if not is_leg { return not holds(book, dig) }
  if not has_begun(book, dig.number) {
    return dig.site == :moor and first_dug(book, dig.number) is none
  }

  Int(dig.site) <= Int(expedition(book, dig.number).stands_at().site)
}

// The first bog of a site that's neither dug nor held, going round from the one after `number`.
pub fn untouched_bog(book: Logbook, site: Site, number: Size) -> Dig {
  claim result.site == site
  claim (book.moves_in(result).is_empty() and not holds(book, result)) or every other: BogNumber {
    book.is_dug(Dig { site, number: other }) or holds(book, Dig { site, number: other })
  }

  for offset in 0..sites.last_number {
    invariant every other: BogNumber {
      (other - 1 - number).floor_mod(sites.last_number) >= offset
        or book.is_dug(Dig { site, number: other })
        or holds(book, Dig { site, number: other })
    }

    dig = Dig { site, number: (number + offset) % sites.last_number + 1 }
    if not book.is_dug(dig) and not holds(book, dig) { return dig }
  }

  Dig { site, number: 1 }
}
