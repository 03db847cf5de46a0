// The canvas, and the loop that paints it.
import browser
import ./controls
import ./effects
import ./keys
import ./picture/brush { Pen, xy }
import ./picture/land
import ./picture/moss
import ./picture/survey
import ./picture/timbers
import ./picture/walker
import ./preferences
import ./rules/lines { Line }
import ./session
import ./staking
import ./tools

live shown_lines: List<Line> = if preferences.shows_lines {
  lines.possible(session.play.notes)
} else {
  []
}

fn animate(canvas: HTMLCanvasElement) {
  pen = canvas.get_context("2d") else return
  tile = pen.create_pattern(moss.tile(), "repeat") else return
  var last_frame = await Window.next_frame()
  loop {
    now = await Window.next_frame()
    (width, height) = (F64(max(canvas.client_width, 1)), F64(max(canvas.client_height, 1)))
    effects.advance((now - last_frame) / 1000.0, width, height)
    last_frame = now
    fit(canvas, pen, width, height)
    paint(pen, tile)
  }
}

fn paint(pen: Pen, tile: CanvasPattern) {
  scene = effects.scene
  notes = session.play.notes
  land.paint(pen, scene, tile, session.dig.site)
  if scene.is_raising() and session.play.raised() is some(bog) {
    timbers.paint(pen, scene, bog, notes)
  } else {
    survey.paint(pen, scene, notes, session.verdicts, @shown_lines)
  }

  survey.paint_stakes(pen, scene, notes.here(), staking.stakes)
  if tools.can_act and (keys.aim else controls.cursor()) is some(cell) {
    survey.paint_cursor(pen, scene, cell, controls.tool == :mark or notes.can_reach(cell))
  }

  walker.paint(pen, scene, session.play.boots_left())
  if not scene.is_raising() { survey.paint_depths(pen, scene, notes, session.verdicts) }
}

// Gives the canvas as many pixels as the screen has there, and has the pen count in CSS pixels.
fn fit(canvas: HTMLCanvasElement, pen: Pen, width: F64, height: F64) {
  ratio = min(window.device_pixel_ratio, 2.0)
  (across, down) = ((width * ratio).to_int_clamped(), (height * ratio).to_int_clamped())
  if canvas.width != across or canvas.height != down {
    canvas.width = across
    canvas.height = down
  }

  pen.set_transform(ratio, 0, 0, ratio, 0, 0)
  pen.line_cap = :round
  pen.line_join = :round
}

pub view Board() {
  <canvas
    id="bog"
    role="img"
    aria-label="The bog"
    on.pointerdown={controls.press(event)}
    on.pointermove={controls.move(event)}
    on.pointerup={controls.release(event)}
    on.pointercancel={controls.forget_pointer()}
    on.pointerleave={controls.forget_pointer()}
    on.contextmenu={event.prevent_default()}
    on.mount={await animate(element)}
  ></canvas>
}
