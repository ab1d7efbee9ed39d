// The picture, which is painted afresh on each frame.
import browser
import ./picture/awning { WashSheet }
import ./picture/pen { Pen }
import ./picture/stage { Stage }
import ./state

// Sizes a canvas to the stage, which also wipes it, and gives a pen that draws in CSS pixels.
fn fit(canvas: HTMLCanvasElement, stage: Stage) -> Pen {
  sharpness = min(window.device_pixel_ratio, 2.0)
  canvas.width = (stage.width * sharpness).to_int_clamped(1, 8192)
  canvas.height = (stage.height * sharpness).to_int_clamped(1, 8192)
  pen = canvas.get_context("2d") else panic("a canvas has a 2D context")
  pen.scale(F64(canvas.width) / stage.width, F64(canvas.height) / stage.height)
  pen.line_cap = :round
  pen.line_join = :round
  pen
}

fn measure(canvas: HTMLCanvasElement) -> Stage {
  Stage { width: F64(max(canvas.client_width, 1)), height: F64(max(canvas.client_height, 1)) }
}

fn animate(canvas: HTMLCanvasElement) {
  sheet = WashSheet()
  var stage = measure(canvas)
  var pen = fit(canvas, stage)
  var last_frame = await Window.next_frame()
  loop {
    now = await Window.next_frame()
    state.advance(now - last_frame)
    last_frame = now
    if measure(canvas) != stage {
      stage = measure(canvas)
      pen = fit(canvas, stage)
    }

    pen.clear_rect(0, 0, stage.width, stage.height)
    awning.paint(pen, stage, state.shelter.cloth, state.traces.depths, sheet)
  }
}

pub view Scene() {
  <div class="scene">
    <canvas
      id="picture"
      role="img"
      aria-label="A striped awning in the rain, seen from below"
      on.mount={await animate(element)}
    ></canvas>
  </div>
}
