// The picture, which is painted afresh on each frame.
import browser
import ./broom_control { BroomCaption, BroomControl }
import ./bucket_control { BucketControl }
import ./bucket_label { words_on }
import ./output
import ./picture/awning { WashSheet }
import ./picture/pails
import ./picture/pen { Pen }
import ./picture/pool
import ./picture/props
import ./picture/rain
import ./picture/spills
import ./picture/stage { Stage }
import ./picture/street
import ./rope_control { RopeControl }
import ./rules/buckets { Bucket }
import ./rules/ropes { Corner }
import ./state

// Sizes a canvas to the stage, which also wipes it, and gives a pen that draws in CSS pixels.
fn fit(canvas: HTMLCanvasElement, stage: Stage) -> Pen {
  sharpness = min(window.device_pixel_ratio, 2.0)
  canvas.width = (stage.width * sharpness).to_int_clamped(1, 8192)
  canvas.height = (stage.height * sharpness).to_int_clamped(1, 8192)
  pen = canvas.get_context("2d") else panic("a canvas has a 2D context")
  pen.scale(F64(canvas.width) / stage.width, F64(canvas.height) / stage.height)
  pen.line_cap = :round
  pen.line_join = :round
  pen
}

fn measure(box: HTMLElement) -> Stage {
  Stage { width: F64(max(box.client_width, 1)), height: F64(max(box.client_height, 1)) }
}

fn animate(canvas: HTMLCanvasElement) {
  sheet = WashSheet()
  var stage = measure(canvas)
  var pen = fit(canvas, stage)

  // When the browser's graphics restart, a canvas comes back blank, and its pen is reset.
  canvas.on_contextrestored(_ => _ = fit(canvas, measure(canvas)))
  loop {
    state.advance_to(await Window.next_frame())
    if measure(canvas) != stage {
      stage = measure(canvas)
      pen = fit(canvas, stage)
    }

    paint(pen, stage, sheet)
    await output.let_catch_up()
  }
}

fn paint(pen: Pen, stage: Stage, sheet: WashSheet) {
  pen.clear_rect(0, 0, stage.width, stage.height)
  if not Window.matches_media("(prefers-reduced-motion: reduce)") {
    rain.paint_street_rain(pen, stage, state.shelter)
  }

  pool.paint(pen, stage, state.traces.pooled)
  for corner in Corner.all { props.paint_post(pen, stage, corner) }
  pails.paint(pen, stage, state.shelter, state.traces, :inside, words_on)
  spills.paint_drips(pen, stage, state.shelter, from_back_edge: false)
  pails.paint(pen, stage, state.shelter, state.traces, :outside, words_on)
  spills.paint_splashes(pen, stage, state.shelter, state.traces)
  awning.paint(pen, stage, state.shelter.cloth, state.traces.depths, sheet)
  rain.paint_marks(pen, stage, state.shelter.cloth, state.traces)
  for corner in Corner.all { props.paint_rope(pen, stage, state.shelter, corner) }
  props.paint_broom(pen, stage, state.shelter)
  spills.paint_drips(pen, stage, state.shelter, from_back_edge: true)
}

fn keep_street_painted(canvas: HTMLCanvasElement) {
  ResizeObserver(_ => paint_street(canvas)).observe(canvas)
  canvas.on_contextrestored(_ => paint_street(canvas))
}

fn paint_street(canvas: HTMLCanvasElement) {
  street.paint(fit(canvas, measure(canvas)), measure(canvas))
}

pub view Scene() {
  var stage = Stage { width: 1.0, height: 1.0 }

  <div class="scene" on.mount={ResizeObserver(_ => @stage = measure(element)).observe(element)}>
    <canvas id="street" aria-hidden="true" on.mount={keep_street_painted(element)}></canvas>
    <canvas
      id="picture"
      role="img"
      aria-label="A striped awning in the rain, seen from below"
      on.mount={await animate(element)}
    ></canvas>
    <BroomControl/>
    <BroomCaption/>
    for corner in Corner.all { <RopeControl corner={corner}/> }
    <div class="buckets">
      for bucket in Bucket.all { <BucketControl bucket={bucket} stage={@stage}/> }
    </div>
    <div class="notice" role="status">
      if state.is_shortage_notice_showing { <p>"Too little water on the ground"</p> }
    </div>
  </div>
}
