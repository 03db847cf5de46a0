// The route that's been staked, and not yet walked. It isn't saved.
import ./rules/hex { Cell, Heading }
import ./rules/notes { Notes }
import ./rules/route { Route }
import ./session
import ./status
import ./words

pub var plan = Route {}
pub live stakes = @plan.stakes(session.play.notes.here())

pub fn clear() { @plan = Route {} }

pub fn end_at(cell: Cell) { @plan.end_at(cell, session.play.notes) }

pub fn drag_to(cell: Cell) { @plan = @plan.dragged_to(cell, session.play.notes) }

pub fn pull_last() { @plan.steps.pop() }

pub fn take_first() -> Heading { @plan.steps.remove(0) }

// If a move has shown that some stakes are false, this pulls them up, says which finds the move has
// settled and how many stakes came up, and returns true.
pub fn pull_up_false_stakes(before: Notes) -> Bool {
  pulled = @plan.pull_up_false_stakes(session.play.notes)
  if pulled == 0 { return false }
  status.add(words.settled(before, session.play.notes))
  status.add(words.pulled_up(pulled))
  true
}
