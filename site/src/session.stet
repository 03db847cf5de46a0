// The dig that's in progress, and all that the player can do to it.
import ./picture/stage { Stage }
import ./rules/game { Game }
import ./rules/hex { Cell }
import ./rules/sites { Dig }
import ./rules/surveyor
import ./words

pub var dig = Dig { site: :moor, number: 542 }
pub var play = Game(@dig.bog())
pub var message: Text = words.welcome
pub var scene = Stage {}

pub live par = surveyor.par(@dig.bog())

pub fn advance(seconds: F64, width: F64, height: F64) {
  @scene.is_still = Window.matches_media("(prefers-reduced-motion: reduce)")
  @scene.advance(seconds, width, height)
}

pub fn probe(cell: Cell) {
  before = @play.notes
  found = @play.probe(cell) catch _ {
    @message = if before.terms.is_bog(cell) { words.out_of_reach } else { words.ashore }
    return
  }

  if before.reading_at(cell) is none {
    @message = words.reading(found, @play.notes) + words.settled(before, @play.notes)
    @scene.push_rod(cell)
  } else {
    @message = "Same as before. {words.reading(found, @play.notes)}"
  }
}
