// Where the arrow keys can take the aim.
import ./picture/camera { Camera }
import ./rules/hex { Cell }
import ./rules/notes { Notes }

pub fn can_aim_at(cell: Cell, notes: Notes, _lens: Camera) -> Bool { notes.can_reach(cell) }
