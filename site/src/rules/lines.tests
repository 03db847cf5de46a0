import ./helpers { at, crossed, part_way, sample_game }
import ./notes { Reading }
import ./sites { Dig }

fn cells_of(line: Line) -> List<Cell> { line.pieces.map(piece => piece.cell) }

test "bare peat rules out every line through it" {
  var game = sample_game()

  // The road can go straight, or bend either way in one of the next four cells.
  expect possible(game.notes).size == 9
  expect game.probe(at(4, 4)) is none
  expect possible(game.notes).size == 6
}

test "a hole rules out every line through it" {
  var game = sample_game()
  expect game.step(:north) == :firm

  // It can go straight, or bend either way in one of five cells. If it bends underfoot, it can also
  // bend back in the last of them.
  expect possible(game.notes).size == 13
  expect game.step(:north_west) == :sank
  expect possible(game.notes).size == 11
}

test "two timbers that meet settle all the cells before them" {
  var game = sample_game()
  _ = game.probe(at(3, 3))

  // It could still be a stump, if the road turns off either way in one of the two cells before it.
  expect possible(game.notes).size == 5
  _ = game.probe(at(3, 4))
  expect possible(game.notes).map(cells_of) == [[at(0, 0), at(1, 1), at(2, 2), at(3, 3), at(3, 4)]]
}

test "three cells on, wood can be road if it's within six centimeters" {
  drop = each(-7, -6, 6, 7)
  var known = copy sample_game().notes
  depth = (known.wood_at(at(0, 0))?.depth else panic("the first timber is known")) + drop
  found = Wood { cell: at(3, 3), grain: wood.straight(:north), depth }
  known.readings.push(Reading { cell: found.cell, wood: found })
  expect possible(known).any(line => cells_of(line).has(found.cell)) == (drop.abs() == 6)
  expect (verdicts(known)[found.cell] == :stump) == (drop.abs() == 7)
}

test "wood in the straight run after a known bend has to be road" {
  var game = sample_game()
  for cell in [at(2, 2), at(3, 3)] { _ = game.probe(cell) }
  for _ in 0..3 { _ = game.step(:north) }
  _ = game.probe(at(3, 7))
  expect verdicts(game.notes)[at(3, 7)] == :timber
}

type Act = probe(u8) | walk | stray(Heading)

test "whatever the player does, the real road is among the lines, and no verdict is wrong" (
  dig: Dig,
  acts: List<Act>,
  start: u8,
) {
  bog = dig.bog()
  timbers = bog.road.timbers
  var game = part_way(dig, start % timbers.size)
  for act in acts + [:walk] {
    if game.outcome() != :under_way { return }
    rest = timbers[game.notes.trail.size - 1..]
    real = rest.first_items(5).map(timber => Piece { cell: timber.cell, grain: timber.grain })
    expect possible(game.notes).any(line => line.pieces == real)
    for piece in possible(game.notes).flat_map(line => line.pieces) {
      expect not game.notes.holes.has(piece.cell)
      if game.notes.reading_at(piece.cell) is some(reading) {
        expect reading.wood?.grain == piece.grain
      }
    }

    for cell, verdict in verdicts(game.notes) {
      expect verdict != (if bog.road.has(cell) { Verdict.stump } else { Verdict.timber })
    }

    // Cells with wood are listed a second time, since they teach the most.
    near = game.notes.cells_in_reach()
    targets = near.filter(cell => bog.probe(cell) is not none) + near
    match act {
      :probe(choice) => _ = game.probe(targets[choice % targets.size])
      :walk => _ = game.step(rest[0].grain.out)
      :stray(heading) => _ = game.step(heading)
    }
  }
}

test "no line goes on from the last timber" (dig: Dig) {
  expect possible(crossed(dig).notes).is_empty()
}
