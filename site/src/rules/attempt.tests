import ./helpers { at }

test "a repeated or refused move isn't saved" {
  var attempt = Attempt.resume(Logbook {}, Dig { site: :moor, number: 542 })
  for _ in 0..2 { expect attempt.probe(at(3, 4))?.depth == 123 }
  expect attempt.probe(at(5, 5)) fails game.Refusal.out_of_reach
  expect attempt.step(:north) == :firm
  expect attempt.entry(8).score is none
  for heading in [Heading.north_west, :north_east] { expect attempt.step(heading) == :sank }
  expect attempt.step(:north) fails game.Refusal.over

  expect attempt.moves == [:probe(3, 4), :step(:north), :step(:north_west), :step(:north_east)]
  expect attempt.entry(8).score == score.Score { probes: 1, par: 8, boots_left: 0 }
}

test "an empty stock refuses only a new probe, and only after the other refusals" {
  var attempt = Attempt.resume(Logbook {}, Dig { site: :moor, number: 542 }, stock: 1)
  for _ in 0..2 {
    expect attempt.probe(at(3, 4))?.depth == 123
    expect attempt.game.in_hand() == 0
  }

  expect attempt.probe(at(2, 2)) fails game.Refusal.no_probes
  expect attempt.probe(at(5, 5)) fails game.Refusal.out_of_reach
  expect attempt.probe(at(0, 0))?.depth == 127
  expect attempt.step(:north) == :firm
  expect attempt.moves == [:probe(3, 4), :step(:north)]
}
