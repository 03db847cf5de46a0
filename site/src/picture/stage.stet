// All that moves in the picture: the camera, the walker and the quaking of the peat.
import ../rules/game { Game }
import ../rules/hex { Cell }
import ./camera { Camera, Point, middle }

pub const step_seconds = 0.35
pub const plunge_seconds = 1.8
const tremor_seconds = 2.5

data Tremor { at: Point, since: F64, strength: F64 }

// Something brief that's happening in one cell.
pub data Gesture { cell: Cell, since: F64, seconds: F64 }

// The raising of the road, for which the camera draws back to show all of these cells.
data Finale { cells: List<Cell>, since: F64 }

pub data Stage {
  camera: Camera = camera.following(Point {}, 800.0, 600.0),
  walker: Point = Point {},
  // Seconds since the page opened. Other times here are on the same clock.
  now: F64 = 0.0,
  // Whether the person has asked their device for less motion.
  is_still: Bool = false,
  tremors: List<Tremor> = [],
  rod: Gesture? = none,
  plunge: Gesture? = none,
  finale: Finale? = none,
  is_striding: Bool = false,
}

// A fresh stage, on a canvas of the same size as `last`'s.
pub fn opening(here: Cell, last: Camera) -> Stage {
  Stage { walker: middle(here), camera: camera.following(middle(here), last.width, last.height) }
}

pub fn Stage.advance(edit self, seconds: F64, here: Cell, width: F64, height: F64) {
  @now += seconds
  now = @now
  @tremors.retain(tremor => now - tremor.since < tremor_seconds)
  if @rod is some(push) and @progress(push) >= 1.0 { @rod = none }
  if @plunge is some(fall) and @progress(fall) >= 1.0 { @plunge = none }
  @move_walker(here, seconds)
  if @finale is some(finale) and @is_raising() {
    @move_camera(camera.overlooking(finale.cells, width, height), seconds * 1.4)
  } else {
    @move_camera(camera.following(middle(here), width, height), seconds * 3.0)
  }
}

fn Stage.move_walker(edit self, here: Cell, seconds: F64) {
  goal = middle(if @plunge is some(fall) and @progress(fall) < 0.8 { fall.cell } else { here })
  (gap, stride) = ((goal - @walker).length(), seconds / step_seconds)
  @is_striding = gap > stride and not @is_still
  @walker = if @is_striding { @walker.toward(goal, stride / gap) } else { goal }
}

// The camera glides, except that it follows a change in the canvas's size at once.
fn Stage.move_camera(edit self, goal: Camera, haste: F64) {
  is_resized = goal.width != @camera.width or goal.height != @camera.height
  share = if is_resized or @is_still { 1.0 } else { 1.0 - (-haste).exp() }
  @camera = Camera {
    ..goal,
    focus: @camera.focus.toward(goal.focus, share),
    unit: 1.0 / ((1.0 - share) / @camera.unit + share / goal.unit),
  }
}

pub fn Stage.tread(edit self, cell: Cell) { @shake(middle(cell), 0.06) }

pub fn Stage.fall_into(edit self, cell: Cell) {
  if not @is_still {
    @plunge = Gesture { cell, since: @now, seconds: plunge_seconds }
  }

  @shake(middle(cell), 0.2)
}

// The finale waits for the last step, or the last fall, to be over.
pub fn Stage.raise(edit self, finished: Game) {
  bog = finished.raised() else panic("the dig is over")
  cells = (bog.road.timbers + bog.stumps).map(found => found.cell) + finished.notes.holes
  @finale = Finale { cells, since: @now + (@plunge?.seconds else (2.0 * step_seconds)) }
}

pub fn Stage.is_raising(self) -> Bool { @finale is some(finale) and @now >= finale.since }

// How far the wood in a cell has come up, from 0 to 1. A wave lifts it, from shore to shore.
pub fn Stage.rise(self, cell: Cell) -> F64 {
  finale = @finale else return 0.0
  if not @is_in_sight(middle(cell)) { return 0.0 }
  if @is_still { return 1.0 }
  (@now - finale.since - 1.2 - F64(cell.row()) * 0.08).clamp(0.0, 1.0)
}

// How far in the walker has gone, from 0 on the surface to 1 at the worst.
pub fn Stage.sinking(self) -> F64 {
  fall = @plunge else return 0.0
  ((0.32 - (@progress(fall) - 0.5).abs()) * 8.0).clamp(0.0, 1.0)
}

// From 0 as it begins to 1 as it ends.
pub fn Stage.progress(self, gesture: Gesture) -> F64 { (@now - gesture.since) / gesture.seconds }

pub fn Stage.push_rod(edit self, cell: Cell) {
  if not @is_still { @rod = Gesture { cell, since: @now, seconds: 0.5 } }
  @shake(middle(cell), 0.05)
}

// A reading appears once the rod is all the way down.
pub fn Stage.shows_reading(self, cell: Cell) -> Bool {
  is_awaited = @rod is some(push) and push.cell == cell and @progress(push) < 0.5
  @is_in_sight(middle(cell)) and not is_awaited
}

fn Stage.shake(edit self, at: Point, strength: F64) {
  if not @is_still { @tremors.push(Tremor { at, since: @now, strength }) }
}

// The clock for whatever sways or drifts by itself.
pub fn Stage.breeze(self) -> F64 {
  if @is_still { 0.0 } else { @now }
}

// How far the ground is lifted here, in cells. Each tremor is a ring that spreads and dies away.
pub fn Stage.heave(self, ground: Point) -> F64 {
  @tremors.sum(tremor => {
    age = @now - tremor.since
    behind = age * 4.0 - (ground - tremor.at).length()
    if behind < 0.0 { return 0.0 }
    tremor.strength * -(behind * 3.2).sin() * (-behind * 0.45).exp() * (1.0 - age / tremor_seconds)
  })
}

// Where some ground is on the canvas at this moment.
pub fn Stage.spot(self, ground: Point) -> Point {
  @camera.project(ground) - Point { y: @heave(ground) * @camera.scale(ground.y) }
}

pub fn Stage.cell_size(self, cell: Cell) -> F64 { @camera.scale(middle(cell).y) }

pub fn Stage.is_in_sight(self, ground: Point) -> Bool { -0.4 < @camera.remoteness(ground.y) < 0.95 }
