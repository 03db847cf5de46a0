// What a rod can tell about a piece of wood. A timber and a stump are described in the same way.
import ./hex { Cell, Heading }

// No grain turns by more than this many degrees within its cell.
pub const sharpest_turn = 60

// The way that the grain runs as it comes into a cell from the south, and as it goes out.
pub data Grain { into: Heading, out: Heading }

pub fn straight(heading: Heading) -> Grain { Grain { into: heading, out: heading } }

pub fn Grain.is_bend(self) -> Bool { @into != @out }

pub fn Grain.is_gentle(self) -> Bool { (@out.degrees - @into.degrees).abs() <= sharpest_turn }

// The depth is in centimeters below the moss.
pub data Wood { cell: Cell, grain: Grain, depth: Int }

// The cells at the two ends of the grain.
pub fn Wood.behind(self) -> Cell { @cell.step_back(@grain.into) }
pub fn Wood.ahead(self) -> Cell { @cell.step(@grain.out) }

pub fn Wood.leads_to(self, cell: Cell) -> Bool { @behind() == cell or @ahead() == cell }
