import ./game { Game }
import ./hex { Cell }
import ./sites { Dig }

pub fn at(nw: Int, ne: Int) -> Cell { Cell { nw, ne } }

// This road goes three cells north, four north-east, eight north and four north-west to the shore.
// Its stumps are at (5, 5), (7, 7), (13, 13) and (13, 17).
pub fn sample_game() -> Game { Game(Dig { site: :moor, number: 542 }.bog()) }
