// All that moves in the picture: the camera, the walker and the quaking of the peat.
import ../rules/hex { Cell }
import ./camera { Camera, Point, middle }

const tremor_seconds = 2.5

data Tremor { at: Point, since: F64, strength: F64 }

// Something brief that's happening in one cell.
pub data Gesture { cell: Cell, since: F64, seconds: F64 }

pub data Stage {
  camera: Camera = camera.following(Point {}, 800.0, 600.0),
  walker: Point = Point {},
  // Seconds since the page opened. Other times here are on the same clock.
  now: F64 = 0.0,
  // Whether the person has asked their device for less motion.
  is_still: Bool = false,
  tremors: List<Tremor> = [],
  rod: Gesture? = none,
}

pub fn Stage.advance(edit self, seconds: F64, width: F64, height: F64) {
  @now += seconds
  now = @now
  @tremors.retain(tremor => now - tremor.since < tremor_seconds)
  if @rod is some(push) and @progress(push) >= 1.0 { @rod = none }
  @camera = camera.following(@walker, width, height)
}

// From 0 as it begins to 1 as it ends.
pub fn Stage.progress(self, gesture: Gesture) -> F64 { (@now - gesture.since) / gesture.seconds }

pub fn Stage.push_rod(edit self, cell: Cell) {
  if not @is_still { @rod = Gesture { cell, since: @now, seconds: 0.5 } }
  @shake(middle(cell), 0.05)
}

// A reading appears once the rod is all the way down.
pub fn Stage.shows_reading(self, cell: Cell) -> Bool {
  is_awaited = @rod is some(push) and push.cell == cell and @progress(push) < 0.5
  @is_in_sight(middle(cell)) and not is_awaited
}

fn Stage.shake(edit self, at: Point, strength: F64) {
  if not @is_still { @tremors.push(Tremor { at, since: @now, strength }) }
}

// The clock for whatever sways or drifts by itself.
pub fn Stage.breeze(self) -> F64 {
  if @is_still { 0.0 } else { @now }
}

// How far the ground is lifted here, in cells. Each tremor is a ring that spreads and dies away.
pub fn Stage.heave(self, ground: Point) -> F64 {
  @tremors.sum(tremor => {
    age = @now - tremor.since
    behind = age * 4.0 - (ground - tremor.at).length()
    if behind < 0.0 { return 0.0 }
    tremor.strength * -(behind * 3.2).sin() * (-behind * 0.45).exp() * (1.0 - age / tremor_seconds)
  })
}

// Where some ground is on the canvas at this moment.
pub fn Stage.spot(self, ground: Point) -> Point {
  @camera.project(ground) - Point { y: @heave(ground) * @camera.scale(ground.y) }
}

pub fn Stage.cell_size(self, cell: Cell) -> F64 { @camera.scale(middle(cell).y) }

pub fn Stage.is_in_sight(self, ground: Point) -> Bool { -0.4 < @camera.remoteness(ground.y) < 0.95 }
