// The end of a dig.
import ./effects
import ./session
import ./status
import ./words

// The buttons that lead on take Walk's place, where a second press would skip the finale.
pub var is_too_soon_to_leave = false

task allow_leaving {
  run while @is_too_soon_to_leave

  await sleep(2s)
  @is_too_soon_to_leave = false
}

pub fn show_if_over(is_after_step: Bool) {
  @is_too_soon_to_leave = is_after_step and not session.is_under_way
  if session.is_under_way { return }
  effects.raise_road()
  status.say(words.ending(session.play, session.par))
  if session.ended_expedition is some(expedition) { status.add(words.outcome(expedition)) }
}
