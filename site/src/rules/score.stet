// How a finished dig is judged.
import json { Json }
import ./game { Game }

pub data Score { probes: Int, par: Int, boots_left: Int }
pub Score is Json

pub table Star | label: Str {
  crossed      | "Reach the far shore"
  dry          | "Keep both boots"
  thrifty      | "Cross in par or better"
}

pub fn of(finished: Game, par: Int) -> Score {
  Score { probes: finished.probes_used(), par, boots_left: finished.boots_left() }
}

pub fn Score.earns(self, star: Star) -> Bool {
  match star {
    :crossed => @boots_left > 0
    :dry => @boots_left == game.boots
    :thrifty => @boots_left > 0 and @probes <= @par
  }
}

pub fn Score.stars(self) -> Int { Star.all.count(star => @earns(star)) }

expect Score { probes: 8, par: 8, boots_left: 2 }.stars() == 3
expect Score { probes: 9, par: 8, boots_left: 2 }.stars() == 2
expect Score { probes: 9, par: 8, boots_left: 1 }.stars() == 1
expect Score { probes: 0, par: 8, boots_left: 0 }.stars() == 0
