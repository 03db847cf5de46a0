import ./picture/stage { Stage }
import ./rules/helpers { part_way }
import ./rules/hex { Heading }
import ./rules/sites { Dig }

// Every cell that some run of arrows leads to, from the walker's feet.
fn cells_in_aim(notes: Notes, lens: Camera) -> Set<Cell> {
  var found = Set<Cell>()
  var waiting: List<Cell> = [notes.here()]
  while waiting.pop() is some(cell) {
    if found.has(cell) or not can_aim_at(cell, notes, lens) { continue }
    found.add(cell)
    waiting += Heading.all.map(heading => cell.step(heading)) + [cell.step_back(:north)]
  }

  found
}

test "the arrows lead to the cells ahead that a pointer can pick, and to none that it can't" (
  dig: Dig,
  walked: u8,
) {
  (width, height) = each((944.0, 716.0), (320.0, 380.0), (800.0, 300.0), (600.0, 1280.0))
  game = part_way(dig, walked % dig.bog().road.timbers.size)
  here = game.notes.here()
  lens = camera.following(camera.middle(here), width, height)
  pickable = here.within(30).filter(cell => {
    game.notes.terms.is_bog(cell)
      and Stage { camera: lens }.is_in_sight(camera.middle(cell))
      and lens.cell_at(lens.project(camera.middle(cell))) == cell
  })

  // The camera may still be on its way from the shore, which mustn't cost a press of a key.
  aimed = cells_in_aim(game.notes, camera.following(camera.Point {}, width, height))
  for cell in aimed { expect pickable.has(cell) }
  for cell in pickable.filter(cell => cell.row() >= here.row()) { expect aimed.has(cell) }
}
