// How a finished dig is judged.
import json { Json }
import ./game { Game }

pub data Score { probes: Int, par: Int, boots_left: Int }
pub Score is Json

pub table Star | label: Str {
  crossed      | "Reach the far shore"
  dry          | "Keep both boots"
  thrifty      | "Cross in par or better"
}

pub fn of(played: Game, par: Int) -> Score? {
  claim (result is none) == (played.outcome() == :under_way)

  // The first reading is given at the shore, and each of the others took one probe.
  spec probes = played.notes.readings.size - 1
  claim if result is some(score) { score.probes == probes and score.par == par }
  claim if result is some(score) {
    score.earns(:crossed) == played.notes.is_across
      and score.earns(:dry) == (played.notes.is_across and played.notes.holes.is_empty())
      and score.earns(:thrifty) == (played.notes.is_across and probes <= par)
  }

  if played.outcome() == :under_way { return none }
  Score { probes: played.probes_used(), par, boots_left: played.boots_left() }
}

pub fn Score.earns(self, star: Star) -> Bool {
  match star {
    :crossed => @boots_left > 0
    :dry => @boots_left == game.boots
    :thrifty => @boots_left > 0 and @probes <= @par
  }
}

pub fn Score.stars(self) -> Int { Star.all.count(star => @earns(star)) }

expect Score { probes: 8, par: 8, boots_left: 2 }.stars() == 3
expect Score { probes: 9, par: 8, boots_left: 2 }.stars() == 2
expect Score { probes: 9, par: 8, boots_left: 1 }.stars() == 1
expect Score { probes: 0, par: 8, boots_left: 0 }.stars() == 0
