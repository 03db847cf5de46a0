// Two games with the same notes can't be told apart, except by the answer to a probe or a step.
// Nothing calls these functions, since they're only here to be proved.
import ./game { Footing, Game, Refusal }
import ./hex { Cell, Heading }
import ./wood { Wood }

// A step also tells whether it was the last, since a road can end in either of the last two rows.
type Answer = struck(Wood?) | stepped(footing: Footing, is_across: Bool) | refused(Refusal)

pub proof fn outcome_gives_nothing_away(one: Game, twin: Game) {
  require one.notes == twin.notes
  claim one.outcome() == twin.outcome()
  claim one.probes_used() == twin.probes_used() and one.boots_left() == twin.boots_left()
}

fn probed(edit game: Game, cell: Cell) -> Answer {
  :struck(game.probe(cell) catch refusal { return :refused(refusal) })
}

fn stepped(edit game: Game, heading: Heading) -> Answer {
  footing = game.step(heading) catch refusal { return :refused(refusal) }
  :stepped(footing, game.notes.is_across)
}

pub fn probe_tells_only_its_answer(take one: Game, take twin: Game, cell: Cell) -> Bool {
  claim result

  if one.notes != twin.notes { return true }
  answer = probed(edit one, cell)
  if probed(edit twin, cell) == answer {
    one.notes == twin.notes
  } else {
    answer is not :refused(_)
  }
}

pub fn step_tells_only_its_answer(take one: Game, take twin: Game, heading: Heading) -> Bool {
  claim result

  if one.notes != twin.notes { return true }
  answer = stepped(edit one, heading)
  if stepped(edit twin, heading) == answer {
    one.notes == twin.notes
  } else {
    answer is not :refused(_)
  }
}
