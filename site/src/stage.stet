// The canvas, and the loop that paints it.
import browser
import ./art/backdrop
import ./art/pen { Pen }
import ./art/picture
import ./game

// Prices and warnings are never smaller than this on the screen, however small the picture is.
const least_text_pixels = 14.0

// On an ordinary screen the picture is drawn larger than it's shown, which smooths its thin lines.
// The figure is a matter of taste, and a larger one has more to paint.
const least_pixel_ratio = 1.4

// The canvas is never empty, which would make copying the backdrop fail, and never so large that a
// big, dense screen has many millions of pixels to paint in each frame.
const least_canvas_width = 300
const greatest_canvas_width = 2100

var needs_backdrop = true

pub view Stage() {
  <div class="stage">
    <canvas
      role="img"
      aria-label="A manticore in a dentist's chair, with breakable things all round his tail"
      on.mount={await animate(element)}
    ></canvas>
    <p class="remark" role="status"><span><b>"Dr. Plover: "</b>{game.remark}</span></p>
  </div>
}

fn animate(canvas: HTMLCanvasElement) {
  context = canvas.get_context("2d") else return
  painted_backdrop = document.create_element("canvas")

  // After it resets its graphics, the browser gives each canvas back blank, at its own time.
  for lost in [canvas, painted_backdrop] { lost.on_contextrestored(_ => @needs_backdrop = true) }
  loop {
    _ = await Window.next_frame()
    if fit_to_screen(canvas) or @needs_backdrop {
      backdrop.paint(painted_backdrop, canvas.width, canvas.height)
      @needs_backdrop = false
    }

    may_shake = not Window.matches_media("(prefers-reduced-motion: reduce)")
    pen = Pen {
      context,
      least_text: least_text_pixels * backdrop.width / F64(max(canvas.client_width, 1)),
    }

    scale = F64(canvas.width) / backdrop.width
    pen.at(
      0,
      0,
      scale: scale,
      () => picture.draw(pen, painted_backdrop, game.scene, game.outlook, may_shake),
    )
  }
}

// Gives the canvas enough pixels to be sharp, in the room's own proportions of 5 by 3. Returns
// true if that changed its size.
fn fit_to_screen(canvas: HTMLCanvasElement) -> Bool {
  wanted = F64(canvas.client_width) * max(window.device_pixel_ratio, least_pixel_ratio)
  unit = (wanted / 5.0).ceil().to_int_clamped(least_canvas_width / 5, greatest_canvas_width / 5)
  if canvas.width == 5 * unit and canvas.height == 3 * unit { return false }
  canvas.width = 5 * unit
  canvas.height = 3 * unit
  true
}
