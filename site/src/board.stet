// The canvas, and the loop that paints it.
import browser
import ./picture/land
import ./picture/moss
import ./picture/stage { Stage }

var scene = Stage {}

fn animate(canvas: HTMLCanvasElement) {
  pen = canvas.get_context("2d") else return
  tile = pen.create_pattern(moss.tile(), "repeat") else return
  var last_frame = await Window.next_frame()
  loop {
    now = await Window.next_frame()
    (width, height) = (F64(max(canvas.client_width, 1)), F64(max(canvas.client_height, 1)))
    @scene.advance((now - last_frame) / 1000.0, width, height)
    last_frame = now
    fit(canvas, pen, width, height)
    land.paint(pen, @scene, tile, 15.0)
  }
}

// Gives the canvas as many pixels as the screen has there, and has the pen count in CSS pixels.
fn fit(canvas: HTMLCanvasElement, pen: CanvasRenderingContext2D, width: F64, height: F64) {
  ratio = min(window.device_pixel_ratio, 2.0)
  (across, down) = ((width * ratio).to_int_clamped(), (height * ratio).to_int_clamped())
  if canvas.width != across or canvas.height != down {
    canvas.width = across
    canvas.height = down
  }

  pen.set_transform(ratio, 0, 0, ratio, 0, 0)
  pen.line_cap = :round
  pen.line_join = :round
}

pub view Board() {
  <canvas id="bog" role="img" aria-label="The bog" on.mount={await animate(element)}></canvas>
}
