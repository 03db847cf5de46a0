import ./rules/helpers { at, sample_game }

test "a crossing is compared with par" {
  var game = sample_game()
  for cell in [at(1, 1), at(2, 2), at(3, 3)] { _ = game.probe(cell) }
  for timber in sample_game().bog.road.timbers[1..] { _ = game.step(timber.grain.into) }
  expect ending(game, 1).starts_with("Across in 3 probes, 2 over par.")
  expect ending(game, 3).starts_with("Across in 3 probes, level with par.")
  expect ending(game, 4).starts_with("Across in 3 probes, 1 under par.")
}
