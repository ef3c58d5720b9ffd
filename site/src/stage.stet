// The canvas, and the loop that paints it.
import browser
import ./art/backdrop
import ./art/pen { Pen }
import ./art/picture
import ./game

pub view Stage() {
  <div class="stage">
    <canvas
      role="img"
      aria-label="The dentist's surgery"
      on.mount={await animate(element)}
    ></canvas>
    <p class="remark" role="status"><span><b>"Dr. Plover: "</b>{game.remark}</span></p>
  </div>
}

fn animate(canvas: HTMLCanvasElement) {
  context = canvas.get_context("2d") else return
  pen = Pen { context }
  may_shake = not Window.matches_media("(prefers-reduced-motion: reduce)")
  loop {
    _ = await Window.next_frame()
    fit_to_screen(canvas)
    pen.at(
      0,
      0,
      scale: F64(canvas.width) / backdrop.width,
      () => picture.draw(pen, game.scene, may_shake),
    )
  }
}

// Gives the canvas enough pixels to be sharp, in the room's own proportions.
fn fit_to_screen(canvas: HTMLCanvasElement) {
  wanted = F64(Window.size().0) * window.device_pixel_ratio
  unit = (wanted / 5.0).to_int_clamped(120, 400)
  if canvas.width != 5 * unit {
    canvas.width = 5 * unit
    canvas.height = 3 * unit
  }
}
