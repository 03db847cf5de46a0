// Which digs and expeditions Bogs lists. A removed row is only hidden, since a bog that the logbook
// forgot could be dug again by someone who has seen its road.
import json { Json }
import ./expedition { Expedition }
import ./holdings
import ./logbook { Entry, Logbook }
import ./sites { BogNumber, Dig, Site }

pub type Row = bog(Dig) | expedition(BogNumber)

// The rows that have been removed, and not played since.
pub data Removed { digs: Set<Dig> = Set(), expeditions: Set<BogNumber> = Set() }
pub Removed is Json

pub fn Removed.has(self, row: Row) -> Bool {
  match row {
    :bog(dig) => @digs.has(dig)
    :expedition(number) => @expeditions.has(number)
  }
}

pub fn Removed.add(edit self, row: Row, book: Logbook) {
  // An expedition's own bogs go with it, but not those that it freed, and no other row changes.
  claim every dig: Dig {
    @has(:bog(dig))
      == ((old self).has(:bog(dig))
        or row == :bog(dig)
        or (row == :expedition(dig.number) and book.entry_for(dig)?.is_leg == true))
  }

  claim every number: BogNumber {
    @has(:expedition(number)) == ((old self).has(:expedition(number)) or row == :expedition(number))
  }

  match row {
    :bog(dig) => @digs.add(dig)
    :expedition(number) => {
      @expeditions.add(number)
      bogs = Site.all.map(site => Dig { site, number })
      @digs.extend(bogs.filter(dig => book.entry_for(dig)?.is_leg == true))
    }
  }
}

// The rows that a move in this bog belongs to.
pub fn rows_of(dig: Dig, is_leg: Bool) -> List<Row> {
  if is_leg { [:bog(dig), :expedition(dig.number)] } else { [:bog(dig)] }
}

// This is for a bog where a move has just been made.
pub fn Removed.list_again(edit self, dig: Dig, is_leg: Bool) {
  claim every row: Row {
    if row == :bog(dig) or (is_leg and row == :expedition(dig.number)) {
      not @has(row)
    } else {
      @has(row) == (old self).has(row)
    }
  }

  for row in rows_of(dig, is_leg) {
    match row {
      :bog(played) => @digs.swap_remove(played)
      :expedition(number) => @expeditions.swap_remove(number)
    }
  }
}

// What removing a row takes off the lists for good. Only a move lists a row again, and none can be
// made in a finished bog.
pub type Loss = nothing | dig | finished_bogs | whole_expedition

pub fn loss(row: Row, book: Logbook) -> Loss {
  match row {
    :bog(dig) => if book.entry_for(dig)?.score is none { :nothing } else { :dig }
    :expedition(number) => if holdings.expedition(book, number).is_over() {
      :whole_expedition
    } else {
      :finished_bogs
    }
  }
}

// The one that was played last comes first.
pub fn digs(book: Logbook, removed: Removed) -> List<Entry> {
  claim result == book.entries.filter(entry => not removed.has(:bog(entry.dig)))

  // A save from before rows could be removed has them all.
  claim if removed == Removed {} { result == book.entries }

  book.entries.filter(entry => not removed.digs.has(entry.dig))
}

// Each is worked out from the whole logbook, so that removing one of its bogs doesn't change it.
pub fn expeditions(book: Logbook, removed: Removed) -> List<Expedition> {
  claim result == holdings.expeditions(book)
    .filter(expedition => not removed.has(:expedition(expedition.number)))
  claim if removed == Removed {} { result == holdings.expeditions(book) }

  holdings.expeditions(book).filter(expedition => not removed.expeditions.has(expedition.number))
}

// The stars on a site's card are those of its best dig that's listed.
pub fn most_stars(book: Logbook, removed: Removed, site: Site) -> Int {
  spec counted = book.entries.filter(one => one.dig.site == site and not removed.has(:bog(one.dig)))
  claim every entry in counted { (entry.score?.stars() else 0) <= result }
  claim result == 0 or any entry in counted { entry.score?.stars() == result }

  here = book.entries.filter(entry => entry.dig.site == site and not removed.digs.has(entry.dig))
  here.filter_map(entry => entry.score?.stars()).max() else 0
}
