// How each thing that happens looks and sounds.
import ./picture/stage { Stage }
import ./rules/hex { Cell }
import ./rules/wood { Wood }
import ./session
import ./sound

pub var scene = Stage {}

pub fn reset() {
  @scene = stage.opening(session.play.notes.here(), @scene.camera)
}

pub fn advance(seconds: F64, width: F64, height: F64) {
  @scene.is_still = Window.matches_media("(prefers-reduced-motion: reduce)")
  @scene.advance(seconds, session.play.notes.here(), width, height)
}

pub fn push_rod(cell: Cell, found: Wood?) {
  @scene.push_rod(cell)
  if found is none { sound.squelch() } else { sound.knock() }
}

pub fn tread(cell: Cell) {
  @scene.tread(cell)
  if session.play.outcome() == :crossed { sound.fanfare() } else { sound.footfall() }
}

pub fn fall_into(cell: Cell) {
  @scene.fall_into(cell)
  sound.plunge()
}

pub fn raise_road() { @scene.raise(session.play) }
