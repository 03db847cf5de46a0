// Playing by keyboard. One list of commands feeds both the keys and the help.
import widgets/shortcuts { Command }
import ./aiming
import ./effects
import ./rules/hex { Cell, Heading }
import ./session
import ./tools
import ./walking
import ./words

pub type Order = aim(Heading) | aim_back | probe | mark | pull_stake | walk | stop

pub const commands: List<Command<Order>> = [
  Command { id: Order.aim(:north), label: "Aim north", keys: "up" },
  Command { id: Order.aim(:north_west), label: "Aim north-west", keys: "left" },
  Command { id: Order.aim(:north_east), label: "Aim north-east", keys: "right" },
  Command { id: Order.aim_back, label: "Aim south", keys: "down" },
  Command { id: Order.probe, label: "Probe there", keys: "p" },
  Command { id: Order.mark, label: "Mark to there", keys: "m" },
  Command { id: Order.pull_stake, label: "Pull up the last stake", keys: "backspace" },
  Command { id: Order.walk, label: "Walk the route", keys: "w" },
  Command { id: Order.stop, label: "Stop walking", keys: "escape" },
]

// The cell that the keys point at. While it's none, they act under the pointer, or underfoot.
pub var aim: Cell? = none
var listener = shortcuts.Listener()

live here = session.play.notes.here()

pub fn drop_aim() { @aim = none }

task aim_from_the_walker {
  restart on @here, session.dig

  drop_aim()
}

pub fn press(event: KeyEvent, hovered: Cell?) {
  order = @listener.press(event, commands) else return
  cell = @aim else hovered else @here

  // A mouse that's out of reach has most likely just been left there.
  start = @aim else (if session.play.notes.can_reach(cell) { cell } else { @here })
  match order {
    :aim(heading) => aim_at(start.step(heading))
    :aim_back => aim_at(start.step_back(:north))
    :probe => tools.probe(cell)
    :mark => tools.mark(cell)
    :pull_stake => tools.pull_stake()
    :walk => walking.start()
    :stop => walking.stop()
  }
}

fn aim_at(cell: Cell) {
  if aiming.can_aim_at(cell, session.play.notes, effects.scene.camera) { @aim = cell }
}

// Tells a screen reader where the keys point.
pub view Bearing() {
  <p class="sr-only bearing" aria-live="polite">
    if @aim is some(cell) { {words.bearing(@here, cell)} }
  </p>
}
