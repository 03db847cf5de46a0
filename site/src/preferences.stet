// Choices that the browser remembers.
import storage

live lines_slot = storage.slot("shows-lines", true)

pub live shows_lines = @lines_slot.value

pub fn show_lines(is_on: Bool) { @lines_slot.set(is_on) }
