import ../rules/helpers { crossed, sample_dig }
import ../rules/hex { Heading }

type Happening = probe(Heading) | tread(Heading) | fall(Heading) | raise

const frame = 1.0 / 60.0

// All that the painters ask of a stage about this cell, and so all that could be seen to move.
data Pose {
  camera: Camera,
  walker: Point,
  spot: Point,
  amounts: List<F64>,
  is_busy: Bool,
  shows_reading: Bool,
}

fn pose(stage: Stage, cell: Cell) -> Pose {
  Pose {
    camera: stage.camera,
    walker: stage.walker,
    spot: stage.spot(middle(cell)),
    amounts: [stage.breeze(), stage.sinking(), stage.rise(cell)],
    is_busy: stage.is_striding or stage.rod is not none or stage.plunge is not none,
    shows_reading: stage.shows_reading(cell),
  }
}

// Whether anything is still moving after the first frame that shows what happened.
fn sets_moving(edit stage: Stage, edit here: Cell, happening: Happening) -> Bool {
  match happening {
    :probe(heading) => stage.push_rod(here.step(heading))
    :fall(heading) => stage.fall_into(here.step(heading))
    :tread(heading) => {
      here = here.step(heading)
      stage.tread(here)
    }
    :raise => {
      stage.raise(crossed(sample_dig))
      while not stage.is_raising() { stage.advance(frame, here, 800.0, 600.0) }
    }
  }

  stage.advance(frame, here, 800.0, 600.0)
  first = pose(stage, here)
  for _ in 0..40 {
    stage.advance(0.1, here, 800.0, 600.0)
    if pose(stage, here) != first { return true }
  }

  first.is_busy
}

test "a still stage cuts straight to each outcome" (happenings: List<Happening>) {
  var stage = Stage { is_still: true }, here = hex.origin
  for happening in happenings {
    expect not sets_moving(edit stage, edit here, happening)
    expect stage.walker == middle(here)
  }
}

test "otherwise, everything that happens takes time" (happening: Happening) {
  var stage = Stage {}, here = hex.origin
  expect sets_moving(edit stage, edit here, happening)
}
