// What the browser keeps: the logbook, and which rows have been removed from Bogs.
import storage
import ./rules/listing { Loss, Removed, Row }
import ./rules/logbook { Entry, Logbook }
import ./rules/sites { Dig }
import ./rules/writing

live slot = storage.slot("logbook", Logbook {}, from_text: logbook.from_text)

// This is kept apart from the logbook, so that removing a row can never save over a move.
live removed_slot = storage.slot("removed", Removed {})

pub live book = @slot.value
pub live removed = @removed_slot.value

pub fn write(entry: Entry) -> Bool { @slot.change(it => writing.write(edit it, entry)) }

// Returns false, and removes nothing, if another tab's moves have made the warning out of date.
pub fn remove(row: Row, warned: Loss) -> Bool {
  // An expedition takes even a bog that this tab hasn't yet heard of.
  @slot.read_again()
  newest = @book
  if listing.loss(row, newest) != warned { return false }
  @removed_slot.change(it => it.add(row, newest))
  true
}

// Most moves have nothing to list again, and then don't risk saving over another tab's removal.
pub fn list_again(dig: Dig, is_leg: Bool) {
  @removed_slot.read_again()
  if listing.rows_of(dig, is_leg).any(row => @removed.has(row)) {
    @removed_slot.change(it => it.list_again(dig, is_leg))
  }
}
