// Walking along the stakes, a step at a time.
import ./effects
import ./finale
import ./picture/stage
import ./session
import ./staking
import ./status
import ./words

pub var is_walking = false

pub fn start() {
  if session.is_under_way and not staking.stakes.is_empty() { @is_walking = true }
}

pub fn stop() {
  if not @is_walking { return }
  @is_walking = false
  status.say(words.stopped)
}

task follow_route {
  run while @is_walking

  loop {
    before = session.play.notes
    step_to_first_stake()

    // A step can show that wood ahead is a stump. The walk stops, or its next step would hide why.
    if staking.pull_up_false_stakes(before) or staking.stakes.is_empty() { break }
    await sleep(Duration.from_ms((stage.step_seconds * 1000.0).to_int_clamped()))
  }

  @is_walking = false
}

fn step_to_first_stake() {
  cell = staking.stakes[0]
  footing = session.take_step(staking.take_first()) else return
  if footing == :firm {
    effects.tread(cell)
    status.say(words.walked(session.play.notes.trail.size - 1))
  } else {
    effects.fall_into(cell)
    status.say(words.sank)
  }

  if footing == :sank or not session.is_under_way { staking.clear() }
  finale.show_if_over(is_after_step: true)
}
