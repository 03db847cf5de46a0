import random
import ./helpers { at, road_steps, sample_game }
import ./sites { Dig }

test "the rod reaches four cells, and not onto the shore" {
  var game = sample_game()
  expect game.probe(at(4, 4)) is none
  expect game.probe(at(5, 5)) fails Refusal.out_of_reach
  expect game.probe(at(-1, 0)) fails Refusal.out_of_reach
  expect game.probes_used() == 1

  // Of the 61 cells within four, five are level with the walker, and half of the rest are ashore.
  expect game.notes.cells_in_reach().size == 33

  expect game.step(:north) == :firm
  expect game.probe(at(5, 5))?.depth == 126
}

test "a second probe of a cell gives the same answer, for nothing, even from somewhere else" {
  var game = sample_game()
  bend = at(3, 3)
  first = game.probe(bend)
  expect first?.grain == wood.Grain { into: :north, out: :north_east }
  expect game.step(:north) == :firm
  expect game.probe(bend) == first
  expect game.probes_used() == 1
}

test "two false steps end the attempt" {
  var game = sample_game()
  expect game.step(:north_west) == :sank
  expect game.notes.here() == hex.origin and game.outcome() == :under_way
  expect game.step(:north_east) == :sank
  expect game.outcome() == :bogged
  expect game.notes.holes == [at(1, 0), at(0, 1)] and not game.notes.is_across
  expect game.step(:north) fails Refusal.over
  expect game.probe(hex.origin) fails Refusal.over
}

test "following the road crosses any bog" (dig: Dig) {
  var game = Game(dig.bog())
  for heading in road_steps(dig) { expect game.step(heading) == :firm }
  expect game.outcome() == :crossed and game.boots_left() == 2
}

test "a road of one timber is crossed from the start, and the notes say so" {
  var rng = random.new(1)
  game = Game(Bog(road.lay(road.Terms { last_row: 1, reach: 1, straights: 1 }, edit rng)))
  expect game.outcome() == :crossed and game.notes.is_across
}

test "wood is in doubt until an end of its grain is known" {
  var game = sample_game()
  found = game.probe(at(3, 3)) else panic("there's a timber here")
  expect game.notes.verdict(found) == :unsure
  _ = game.probe(found.ahead())
  expect game.notes.verdict(found) == :timber
}

test "from every timber, each stump in reach is exposed by one more probe" (dig: Dig) {
  bog = dig.bog()
  var game = Game(bog)
  for timber in bog.road.timbers[1..] {
    for stump in bog.stumps.filter(stump => game.notes.can_reach(stump.cell)) {
      var trial = copy game
      expect trial.probe(stump.cell) == stump
      end = if trial.notes.can_reach(stump.ahead()) { stump.ahead() } else { stump.behind() }
      expect trial.probe(end)?.leads_to(stump.cell) != true
      expect trial.notes.verdict(stump) == :stump
    }

    _ = game.step(timber.grain.into)
  }
}
