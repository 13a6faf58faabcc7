// The map of the coast.
import browser
import ./journey
import ./painting { paint_map }
import ./point { Point }

pub view CoastMap() {
  var size: Point? = none

  fn watch_size(canvas: HTMLCanvasElement) {
    ResizeObserver(_ => @size = Point { x: F64(canvas.client_width), y: F64(canvas.client_height) })
      .observe(canvas)
  }

  task paint {
    restart on @size, journey.traveler, journey.zoom

    measured = @size else return
    paint_map(document.element("canvas#map"), measured, journey.traveler, journey.zoom)
  }

  <canvas id="map" role="img" aria-label="Map of the coast" on.mount={watch_size(element)}></canvas>
}
