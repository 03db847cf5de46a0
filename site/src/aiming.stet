// Where the arrow keys can take the aim.
import ./picture/camera { Camera, middle }
import ./picture/stage
import ./rules/hex { Cell }
import ./rules/notes { Notes }

// Like a pointer, it can go to any cell of the bog that shows. That's judged as if the camera had
// come to rest, so that a key does the same while it's still gliding.
pub fn can_aim_at(cell: Cell, notes: Notes, lens: Camera) -> Bool {
  at_rest = stage.opening(notes.here(), lens)
  notes.terms.is_bog(cell)
    and at_rest.is_in_sight(middle(cell))
    and at_rest.camera.cell_at(at_rest.spot(middle(cell))) == cell
}
