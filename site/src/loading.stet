// Showing a dig afresh, as the page opens and whenever its address changes.
import ./effects
import ./finale
import ./navigation
import ./session
import ./staking
import ./status
import ./walking
import ./words

task begin { load() }

task follow_address {
  restart on navigation.request

  if navigation.request != :link(navigation.landing.link) { open_address() }
}

// If the address leads to the dig that's showing, its stakes and its message stay.
pub fn open_address() {
  navigation.land()
  (landing, current) = (navigation.landing, session.current)
  is_showing = current.dig == landing.dig and current.is_leg() == landing.is_leg
  if not is_showing or landing.snag is not none { load() }
}

pub fn load() {
  walking.stop()
  staking.clear()
  session.resume()
  effects.reset()
  is_new = session.current.moves.is_empty()
  status.say(if is_new { words.welcome(session.arrival) } else { words.welcome_back })
  finale.show_if_over(is_after_step: false)
  if navigation.landing.snag is some(snag) { status.put_first(words.snag(snag)) }
}
