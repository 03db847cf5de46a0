// Probing and marking, which the pointer and the keys both do, and what the page says about them.
import ./effects
import ./rules/hex { Cell }
import ./rules/route { Misfit }
import ./session
import ./staking
import ./status
import ./walking
import ./words

pub live can_act = session.is_under_way and not walking.is_walking

pub fn probe(cell: Cell) {
  if not @can_act { return }
  before = session.play.notes
  answer = session.probe(cell) catch refusal {
    return status.say(words.refused_probe(refusal, is_ashore: not before.terms.is_bog(cell)))
  }

  match answer {
    :new(found) => {
      status.say(words.reading(found, session.play.notes))
      if not staking.pull_up_false_stakes(before) {
        status.add(words.settled(before, session.play.notes))
      }

      effects.push_rod(cell, found)
    }
    :repeated(found) => status.say(words.same_reading(found, before))
    :too_late => {}
  }
}

// Marking the last stake again pulls it up.
pub fn mark(cell: Cell) {
  if not @can_act { return }
  if staking.stakes.last() == cell { return pull_stake() }
  staking.end_at(cell) catch reason { return explain(reason) }
  count_stakes()
}

// A drag passes over cells that aren't meant, so it says nothing about those that don't fit.
pub fn drag_to(cell: Cell) {
  if not @can_act { return }
  staking.drag_to(cell) catch _ { return }
  count_stakes()
}

// The cell where it's released is meant, so the player is told if that's known to be false.
pub fn end_drag(cell: Cell) {
  if not @can_act { return }
  _ = staking.plan.dragged_to(cell, session.play.notes) catch reason {
    if reason is :blocked(_) { explain(reason) }
  }
}

pub fn pull_stake() {
  if not @can_act { return }
  staking.pull_last()
  count_stakes()
}

fn count_stakes() { status.say(words.staked(staking.stakes.size)) }

fn explain(reason: Misfit) {
  status.say(words.misfit(reason, session.play.notes.terms.straights))
}
