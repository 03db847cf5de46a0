// Choices that the browser remembers.
import storage

live lines_slot = storage.slot("shows-lines", true)
live sound_slot = storage.slot("has-sound", true)

pub live shows_lines = @lines_slot.value
pub live has_sound = @sound_slot.value

pub fn show_lines(is_on: Bool) { @lines_slot.set(is_on) }
pub fn toggle_sound() { @sound_slot.set(not @has_sound) }
