// The map of the coast. Pressing it walks, and dragging, pinching or scrolling it zooms.
import browser
import extra/gestures
import ./input
import ./journey
import ./painting { paint_map }
import ./point { Point }
import ./shading { Shading }

// These two are in pixels.
const drag_per_octave = 50.0
const scroll_per_octave = 200.0

const octaves_per_pinch = 2.0  // This is for a pinch that doubles the gap between the fingers.

pub fn zoom_by_wheel(event: PointerEvent) {
  event.prevent_default()

  // A pinch on a trackpad has a scale, and a scroll has a distance. That's geared well below a
  // map's usual speed, or one swipe would pass from the buzz to the tune before either was heard.
  motion = gestures.wheel(event)
  input.zoom(event, motion.scale.log2() * octaves_per_pinch + motion.dy / scroll_per_octave)
}

fn octaves_in(motion: gestures.Motion) -> F64 {
  if motion.pointer_count == 1 {
    -motion.dy / drag_per_octave
  } else {
    motion.scale.log2() * octaves_per_pinch
  }
}

pub view CoastMap() {
  var size: Point? = none
  var pointers = gestures.Pointers.new()
  var colors = Shading(journey.drawing)
  var jumps_painted = 0

  fn watch_size(canvas: HTMLCanvasElement) {
    ResizeObserver(_ => @size = Point { x: F64(canvas.client_width), y: F64(canvas.client_height) })
      .observe(canvas)
  }

  fn press(event: PointerEvent) {
    if event.button != 0 { return }
    @pointers.press(event)

    // A finger that's only here to zoom shouldn't take the pace from a key that's already down.
    input.hold(event, if journey.is_held { journey.pace.semitones } else { 0 })
  }

  fn lift(event: PointerEvent) {
    @pointers.cancel(event)
    input.let_go(event)
  }

  task paint {
    restart on @size, journey.picture

    measured = @size else return
    journey.Picture { score, jumps } = journey.picture

    // A replay can start anywhere, so the frame before is no guide to which side is land.
    if jumps != @jumps_painted { @colors = Shading(score.traveler.drawing) }
    @jumps_painted = jumps
    paint_map(document.element("canvas#map"), measured, score, edit @colors)
  }

  <canvas
    id="map"
    role="img"
    aria-label="Map of the coast"
    on.mount={watch_size(element)}
    on.pointerdown={press(event)}
    on.pointermove={
      if @pointers.move(event) is some(motion) { input.zoom(event, octaves_in(motion)) }
    }
    on.pointerup={lift(event)}
    on.pointercancel={lift(event)}
    on.contextmenu={if journey.is_held { event.prevent_default() }}
    on.wheel={
      event.stop_propagation()
      zoom_by_wheel(event)
    }
  ></canvas>
}
