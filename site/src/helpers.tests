import ./game { Game }
import ./hex { Cell }
import ./sites { Dig }

pub fn at(nw: Int, ne: Int) -> Cell { Cell { nw, ne } }

// This road goes three cells north, four north-east, five north and four north-west to the shore.
pub fn sample_game() -> Game { Game(Dig { site: :moor, number: 2 }.bog()) }
