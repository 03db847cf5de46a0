// The one way that an entry gets into the logbook.
import ./holdings { admits, has_begun }
import ./logbook { Entry, Logbook }
import ./sites { BogNumber, Dig, Site }

// An entry is refused if it doesn't carry on from the one that's here, or its bog isn't open to
// that kind of dig. It comes from a tab that has missed another's moves, and would undo them.
pub fn write(edit book: Logbook, take entry: Entry) -> ignorable Bool {
  spec written = old entry
  spec carries_on = (old book).moves_in(written.dig).is_prefix_of(written.moves)
  claim result == (carries_on and admits(old book, written.dig, written.is_leg))
  claim if result {
    book.entries.first() == written and book.moves_in(written.dig) == written.moves
  } else {
    identical(book, old book)
  }

  claim every dig: Dig {
    dig == written.dig or book.moves_in(dig) == (old book).moves_in(dig)
  }

  // Every other dig keeps its whole entry, and so its stars.
  claim every other in old book.entries { other.dig == written.dig or book.entries.has(other) }
  claim every dig: Dig {
    dig == written.dig or book.entry_for(dig) == (old book).entry_for(dig)
  }

  // An expedition begins only if none of its bogs has been dug, and then stays begun.
  claim every number: BogNumber {
    if has_begun(old book, number) {
      has_begun(book, number)
    } else if has_begun(book, number) {
      every site: Site { (old book).moves_in(Dig { site, number }).is_empty() }
    }
  }

  // No probe or step is ever taken back.
  claim every dig: Dig { (old book).moves_in(dig).is_prefix_of(book.moves_in(dig)) }

  if not entry.moves.starts_with(book.moves_in(entry.dig)) { return false }
  if not admits(book, entry.dig, entry.is_leg) { return false }
  book.entries.retain(other => other.dig != entry.dig)
  book.entries.insert(0, entry)
  true
}
