import ./game { Game }
import ./hex { Cell }
import ./sites { Dig }

pub fn at(nw: Int, ne: Int) -> Cell { Cell { nw, ne } }

// This road goes three cells north, six north-east, four north and four north-west to the shore.
// Its stumps are at (5, 5), (7, 7), (4, 8) and (9, 15).
pub fn sample_game() -> Game { Game(Dig { site: :moor, number: 2 }.bog()) }
