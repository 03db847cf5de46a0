import ./rules/helpers { at, sample_bog, sample_game }

test "a crossing is compared with par" {
  var game = sample_game()
  for cell in [at(1, 1), at(2, 2), at(3, 3)] { _ = game.probe(cell) }
  for timber in sample_bog().road.timbers[1..] { _ = game.step(timber.grain.into) }
  expect ending(game, 1).starts_with("Across in 3 probes, 2 over par.")
  expect ending(game, 3).starts_with("Across in 3 probes, level with par.")
  expect ending(game, 4).starts_with("Across in 3 probes, 1 under par.")
}

test "bare peat at the end of a grain is said to show a stump, and only once" {
  var game = sample_game()
  _ = game.step(:north)
  stump = game.probe(at(5, 5))
  in_doubt = copy game.notes
  expect reading(stump, in_doubt) == "Wood at 126 cm. The grain runs north. Road, or a stump?"

  peat = game.probe(at(4, 4))
  exposed = copy game.notes
  expect reading(peat, exposed) == "Soft peat all the way down."
  expect settled(in_doubt, exposed) == " So the find 4 north of you is a stump."
  expect reading(stump, exposed) == "Wood at 126 cm. The grain runs north. It's a stump."

  _ = game.probe(at(2, 2))
  expect settled(exposed, game.notes) == ""
}
