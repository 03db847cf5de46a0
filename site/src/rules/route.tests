import random
import ./game { Game }
import ./helpers { at, first_moor, part_way, sample_game }
import ./sites { Dig }

test "a far cell in a straight line is staked all the way, and a stake cuts the route back" {
  known = sample_game().notes
  var route = Route {}
  route.end_at(at(2, 2), known)
  route.end_at(at(2, 4), known)
  expect route.stakes(hex.origin) == [at(1, 1), at(2, 2), at(2, 3), at(2, 4)]
  route.end_at(at(1, 1), known)
  expect route.stakes(hex.origin) == [at(1, 1)]
  route.end_at(hex.origin, known)
  expect route.steps.is_empty()
}

test "a route that no road could take is refused, and the stakes stay as they were" {
  known = sample_game().notes
  var route = Route {}
  route.end_at(at(1, 1), known)
  route.end_at(at(1, 4), known)
  expect route.end_at(at(-1, -1), known) fails Misfit.ashore
  expect route.end_at(at(3, 5), known) fails Misfit.out_of_line

  // There have been only two straight timbers since the bend, and this site needs three.
  expect route.end_at(at(2, 5), known) fails Misfit.too_sharp
  expect route.steps.size == 4

  // With three it may turn by 60 degrees, but never by 120.
  route.end_at(at(1, 5), known)
  expect route.end_at(at(2, 5), known) fails Misfit.too_sharp
  route.end_at(at(2, 6), known)
}

test "the real road can always be staked, from wherever the walker has got to" (
  dig: Dig,
  walked: u8,
) {
  timbers = dig.bog().road.timbers
  game = part_way(dig, walked % timbers.size)
  start = 1 + walked % timbers.size
  var route = Route {}
  for timber in timbers[start..] { route.end_at(timber.cell, game.notes) }
  expect route.stakes(game.notes.here()) == timbers[start..].map(timber => timber.cell)
}

// The limits as the page states them, with none of the route's code.
fn is_shaped_like_a_road(steps: [Heading], straights: Int) -> Bool {
  var last_bend: Int? = none
  for i in 1..steps.size {
    turn = (steps[i].degrees - steps[i - 1].degrees).abs()
    if turn == 0 { continue }
    if turn > 60 or (last_bend is some(earlier) and i - earlier - 1 < straights) { return false }
    last_bend = i
  }

  true
}

test "over unprobed moss, a stake is accepted exactly when the route could be a road" (
  dig: Dig,
  walked: u8,
  headings: List<Heading>,
) {
  timbers = dig.bog().road.timbers
  game = part_way(dig, walked % timbers.size)
  var steps = timbers[..1 + walked % timbers.size].map(timber => timber.grain.into)
  var route = Route {}, end = game.notes.here()
  for heading in headings {
    cell = end.step(heading)
    if cell.row() > dig.site.terms.last_row {
      expect route.end_at(cell, game.notes) fails Misfit.ashore
    } else if not is_shaped_like_a_road(steps + [heading], dig.site.terms.straights) {
      expect route.end_at(cell, game.notes) fails Misfit.too_sharp
    } else if end == hex.origin and heading != :north {
      expect route.end_at(cell, game.notes) fails Misfit.blocked(:grain)
    } else {
      route.end_at(cell, game.notes)
      steps.push(heading)
      end = cell
    }

    expect route.steps == steps[game.notes.trail.size..]
  }
}

test "known wood can only be left along its grain, even if it's underfoot or in doubt" {
  var game = Game(first_moor.bog()), route = Route {}
  expect route.end_at(at(2, 0), game.notes) fails Misfit.blocked(:grain)
  expect game.probe(at(2, 2))?.grain == wood.straight(:north)
  expect lines.verdicts(game.notes)[at(2, 2)] == :unsure
  route.end_at(at(2, 2), game.notes)
  expect route.end_at(at(2, 4), game.notes) fails Misfit.blocked(:grain)
  expect route.steps == [:north, :north]

  for _ in 0..2 { _ = game.step(route.steps.remove(0)) }
  expect route.end_at(at(2, 4), game.notes) fails Misfit.blocked(:grain)
}

test "known wood can only be entered along its grain" {
  var game = Game(Dig { site: :moss, number: 3 }.bog()), route = Route {}
  expect game.probe(at(2, 4))?.grain == wood.straight(:north)
  route.end_at(at(2, 2), game.notes)
  expect route.end_at(at(2, 4), game.notes) fails Misfit.blocked(:grain)
  route.end_at(at(2, 3), game.notes)
  expect route.steps.size == 3
}

test "a run is refused for what it meets first, and a hole comes before the peat under it" {
  var game = part_way(first_moor, 3), route = Route {}
  for cell in [at(7, 7), at(2, 2)] { _ = game.probe(cell) }
  expect route.end_at(at(8, 8), game.notes) fails Misfit.blocked(:stump)
  _ = game.probe(at(4, 4))
  expect route.end_at(at(8, 8), game.notes) fails Misfit.blocked(:peat)
  expect game.step(:north) == :sank
  expect route.end_at(at(8, 8), game.notes) fails Misfit.blocked(:hole)
  _ = game.probe(at(3, 3))
  expect route.end_at(at(8, 8), game.notes) fails Misfit.blocked(:grain)
  expect route.end_at(at(16, 16), game.notes) fails Misfit.ashore
}

// README.md's rule for stakes that are known to be false. It goes a cell at a time, where the
// route's code goes by steps.
fn first_met(steps: [Heading], notes: Notes) -> Obstacle? {
  verdicts = lines.verdicts(notes)
  for i, cell in [notes.here()] + Route { steps }.stakes(notes.here()) {
    if notes.holes.has(cell) { return :hole }
    for reading in notes.readings.filter(taken => taken.cell == cell) {
      found = reading.wood else return :peat
      if verdicts[cell] == :stump { return :stump }
      if i > 0 and steps[i - 1] != found.grain.into { return :grain }
      if i < steps.size and steps[i] != found.grain.out { return :grain }
    }
  }

  none
}

// Marks a straight run, and expects the answer that the rules give.
fn check_mark(edit route: Route, heading: Heading, length: Size, notes: Notes) {
  before = copy route
  wanted = Route { steps: route.steps + List.filled(length, heading) }
  cell = wanted.stakes(notes.here())[wanted.steps.size - 1]
  if not notes.terms.is_bog(cell) {
    expect route.end_at(cell, notes) fails Misfit.ashore
  } else if not is_shaped_like_a_road(notes.headings() + wanted.steps, notes.terms.straights) {
    expect route.end_at(cell, notes) fails Misfit.too_sharp
  } else if first_met(wanted.steps, notes) is some(met) {
    route.end_at(cell, notes) catch reason { expect reason == :blocked(met) }
  } else {
    route.end_at(cell, notes)
    expect route == wanted
    return
  }

  expect route == before
}

fn check_pulling_up(edit route: Route, notes: Notes) {
  var kept = copy route.steps
  while first_met(kept, notes) is not none { kept.pop() }
  count = route.steps.size - kept.size
  expect route.pull_up_false_stakes(notes) == count
  expect route.steps == kept
}

test "whatever the player does, stakes are refused and pulled up just as the rules say" (
  dig: Dig,
  seed: u16,
) {
  bog = dig.bog()
  var game = Game(bog), route = Route {}, rng = random.new(seed)
  while game.outcome() == :under_way {
    for _ in 0..4 {
      if rng.chance(0.3) { route.steps.truncate(rng.below(3)) }
      check_mark(edit route, Heading.all[rng.below(3)], rng.between(1, 5), game.notes)
    }

    // Half of the probes are for wood, since that teaches the most.
    wants_wood = rng.chance(0.5)
    near = game.notes.cells_in_reach().filter(cell => not wants_wood or bog.probe(cell) is not none)
    _ = game.probe(near[rng.below(near.size)])
    check_pulling_up(edit route, game.notes)

    onward = bog.road.timbers[game.notes.trail.size].grain.into
    heading = if game.boots_left() == 2 and rng.chance(0.2) {
      Heading.all[rng.below(3)]
    } else {
      onward
    }

    if game.step(heading) == :firm and route.steps.first() == heading {
      route.steps.remove(0)
      check_pulling_up(edit route, game.notes)
    } else {
      route = Route {}
    }
  }
}
