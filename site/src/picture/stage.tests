import ../rules/helpers { crossed, part_way, road_steps, sample_dig }
import ../rules/hex { Heading }
import ../rules/sites { Dig }

type Happening = probe(Heading) | tread(Heading) | fall(Heading) | raise

const frame = 1.0 / 60.0

// All that the painters ask of a stage about this cell, and so all that could be seen to move.
data Pose {
  camera: Camera,
  walker: Point,
  spot: Point,
  amounts: List<F64>,
  is_busy: Bool,
  shows_reading: Bool,
}

fn pose(stage: Stage, cell: Cell) -> Pose {
  Pose {
    camera: stage.camera,
    walker: stage.walker,
    spot: stage.spot(middle(cell)),
    amounts: [stage.breeze(), stage.sinking(), stage.rise(cell)],
    is_busy: stage.is_striding or stage.rod is not none or stage.plunge is not none,
    shows_reading: stage.shows_reading(cell),
  }
}

// Whether anything is still moving after the first frame that shows what happened.
fn sets_moving(edit stage: Stage, edit here: Cell, happening: Happening) -> Bool {
  match happening {
    :probe(heading) => stage.push_rod(here.step(heading))
    :fall(heading) => stage.fall_into(here.step(heading))
    :tread(heading) => {
      here = here.step(heading)
      stage.tread(here)
    }
    :raise => {
      stage.raise(crossed(sample_dig))
      while not stage.is_raising() { stage.advance(frame, here, 800.0, 600.0) }
    }
  }

  stage.advance(frame, here, 800.0, 600.0)
  first = pose(stage, here)
  for _ in 0..40 {
    stage.advance(0.1, here, 800.0, 600.0)
    if pose(stage, here) != first { return true }
  }

  first.is_busy
}

test "a still stage cuts straight to each outcome" (happenings: List<Happening>) {
  var stage = Stage { is_still: true }, here = hex.origin
  for happening in happenings {
    expect not sets_moving(edit stage, edit here, happening)
    expect stage.walker == middle(here)
  }
}

test "otherwise, everything that happens takes time" (happening: Happening) {
  var stage = Stage {}, here = hex.origin
  expect sets_moving(edit stage, edit here, happening)
}

// Whether the cell is painted, with room for all that can be there. The trench under a timber is
// the widest, at 0.8 cells from the middle, and a stump is the tallest, at under 0.4.
fn is_whole(stage: Stage, cell: Cell) -> Bool {
  corners = [(-0.8, -0.8), (0.8, -0.8), (-0.8, 0.8), (0.8, 0.8)]
  stage.rise(cell) == 1.0 and corners.all(((x, y)) => {
    spot = stage.spot(middle(cell) + Point { x, y })
    0.0 < spot.x < stage.camera.width and 0.4 * stage.cell_size(cell) < spot.y < stage.camera.height
  })
}

// Follows the road for a while, and then tries both wrong ways.
fn lost(dig: Dig, walked: u8) -> Game {
  steps = road_steps(dig)
  count = walked % steps.size
  var game = part_way(dig, count)
  for heading in Heading.all.filter(way => way != steps[count]) { _ = game.step(heading) }
  game
}

const canvas_sizes = [
  (944.0, 716.0), (390.0, 488.0), (320.0, 380.0), (328.0, 320.0), (880.0, 256.0), (561.0, 1900.0),
  (3500.0, 400.0),
]

test "at rest, any finale has every timber, stump and hole whole on the canvas" (
  dig: Dig,
  lost_after: u8?,
  is_still: Bool,
) {
  game = if lost_after is some(walked) { lost(dig, walked) } else { crossed(dig) }
  bog = dig.bog()
  for (width, height) in canvas_sizes {
    var stage = Stage { is_still }
    stage.advance(frame, game.notes.here(), width, height)
    stage.raise(game)
    for _ in 0..20 { stage.advance(0.5, game.notes.here(), width, height) }
    for found in bog.road.timbers + bog.stumps { expect is_whole(stage, found.cell) }
    for hole in game.notes.holes { expect is_whole(stage, hole) }
  }
}
