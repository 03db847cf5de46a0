import ./game { Game }
import ./helpers { at, sample_game }
import ./sites { Dig }

test "a far cell in a straight line is staked all the way, and a stake cuts the route back" {
  known = sample_game().notes
  var route = Route {}
  route.end_at(at(2, 2), known)
  route.end_at(at(2, 4), known)
  expect route.stakes(hex.origin) == [at(1, 1), at(2, 2), at(2, 3), at(2, 4)]
  route.end_at(at(1, 1), known)
  expect route.stakes(hex.origin) == [at(1, 1)]
  route.end_at(hex.origin, known)
  expect route.steps.is_empty()
}

test "a route that no road could take is refused, and the stakes stay as they were" {
  known = sample_game().notes
  var route = Route {}
  route.end_at(at(1, 1), known)
  route.end_at(at(1, 4), known)
  expect route.end_at(at(-1, -1), known) fails Misfit.ashore
  expect route.end_at(at(3, 5), known) fails Misfit.out_of_line

  // There have been only two straight timbers since the bend, and this site needs three.
  expect route.end_at(at(2, 5), known) fails Misfit.too_sharp
  expect route.steps.size == 4

  // With three it may turn by 60 degrees, but never by 120.
  route.end_at(at(1, 5), known)
  expect route.end_at(at(2, 5), known) fails Misfit.too_sharp
  route.end_at(at(2, 6), known)
}

test "the real road can always be staked, from wherever the walker has got to" (
  dig: Dig,
  walked: u8,
) {
  var game = Game(dig.bog())
  timbers = dig.bog().road.timbers
  start = 1 + walked % timbers.size
  for timber in timbers[1..start] { _ = game.step(timber.grain.into) }

  var route = Route {}
  for timber in timbers[start..] { route.end_at(timber.cell, game.notes) }
  expect route.stakes(game.notes.here()) == timbers[start..].map(timber => timber.cell)
}

// The limits as the page states them, with none of the route's code.
fn is_shaped_like_a_road(steps: [Heading], straights: Int) -> Bool {
  var last_bend: Int? = none
  for i in 1..steps.size {
    turn = (steps[i].degrees - steps[i - 1].degrees).abs()
    if turn == 0 { continue }
    if turn > 60 or (last_bend is some(earlier) and i - earlier - 1 < straights) { return false }
    last_bend = i
  }

  true
}

test "a stake is accepted exactly when the trail and the route could be a road" (
  dig: Dig,
  walked: u8,
  headings: List<Heading>,
) {
  var game = Game(dig.bog())
  timbers = dig.bog().road.timbers
  var steps = timbers[..1 + walked % timbers.size].map(timber => timber.grain.into)
  for heading in steps[1..] { _ = game.step(heading) }

  var route = Route {}, end = game.notes.here()
  for heading in headings {
    cell = end.step(heading)
    if cell.row() > dig.site.terms.last_row {
      expect route.end_at(cell, game.notes) fails Misfit.ashore
    } else if is_shaped_like_a_road(steps + [heading], dig.site.terms.straights) {
      route.end_at(cell, game.notes)
      steps.push(heading)
      end = cell
    } else {
      expect route.end_at(cell, game.notes) fails Misfit.too_sharp
    }

    expect route.steps == steps[game.notes.trail.size..]
  }
}
