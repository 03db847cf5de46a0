// Each leg is its probes, its par and the boots that were left.
fn after(legs: [(Int, Int, Int)], number: BogNumber = 1) -> Expedition {
  var expedition = Expedition(number)
  for (probes, par, boots_left) in legs {
    expect expedition.finish_leg(Score { probes, par, boots_left })
  }

  expedition
}

test "par is added at each bog, and a boot is paid for at the next" {
  expect after([]).arrival_at(:moor, 8) == Arrival { carried: 4, added: 8, paid: 0 }
  expect after([]).arrival_at(:fen, 15) is none

  expedition = after([(0, 8, 1), (2, 15, 2), (0, 21, 2), (1, 21, 1)])
  expect expedition.arrival_at(:fen, 15) == Arrival { carried: 12, added: 15, paid: 2 }
  expect expedition.legs.map(leg => leg.arrival.stock()) == [12, 25, 44, 65]
  expect expedition.to_spare() == 64 and expedition.stars() == 10
  expect expedition.stands_at() == Dig { site: :forest, number: 1 }
}

test "a boot is paid for out of the new par, but never takes the stock below zero" {
  expect after([(12, 8, 1)]).arrival_at(:fen, 15)?.stock() == 13
  expect after([(12, 8, 1)]).arrival_at(:fen, 1) == Arrival { carried: 0, added: 1, paid: 1 }
}

test "a lost expedition goes no further and has no score, even if it's lost in the forest" {
  var expedition = after([(0, 8, 2), (0, 15, 0)])
  expect not expedition.finish_leg(Score { probes: 0, par: 21, boots_left: 2 })
  expect expedition.progress() == :lost(:fen) and expedition.stars() == 3
  expect expedition.to_spare() is none and expedition.arrival_at(:moss, 21) is none
  expect after([(0, 8, 2), (0, 15, 2), (0, 21, 2), (0, 21, 0)]).to_spare() is none
}

test "a score that the stock couldn't have paid for is refused" {
  (probes, par) = each((13, 8), (-1, 8), (0, -1), (0, Int.max_value()))
  var expedition = Expedition(1)
  expect not expedition.finish_leg(Score { probes, par, boots_left: 2 })
}

test "the best has the most to spare, then the most stars, then the lowest number" {
  level: List<(Int, Int, Int)> = [(8, 8, 2), (15, 15, 2), (21, 21, 2)]
  ranked = [
    after(level + [(19, 21, 1)], 9),
    after(level + [(20, 21, 2)], 5),
    after(level + [(20, 21, 2)], 7),
    after(level + [(20, 21, 1)], 3),
    after([(0, 99, 2)], 2),
    after([(0, 99, 0)], 1),
  ]

  for from, number in [some(9), some(5), some(7), some(3), none, none, none] {
    expect best(ranked[from..])?.number == number
    expect best(ranked[from..].reversed())?.number == number
  }
}
