// Paints the map on a canvas.
import browser
import math { tau }
import ./measures
import ./outline { trace_land }
import ./point { Point }
import ./roles { Pace }
import ./survey { Survey }
import ./traveler { Traveler }

// The widths of the bands of shallow water, in pixels. They overlap, so the nearest is the palest.
const shallows = [120.0, 72.0, 38.0, 16.0]

pub fn paint_map(canvas: HTMLCanvasElement, size: Point, traveler: Traveler, pace: Pace) {
  pen = fresh_pen(canvas, size) else return
  survey = Survey(traveler, pace.zoom, min(size.x, size.y) / 2.0)

  // A rougher coast has more segments of any one size, so it's drawn with less detail.
  grain = max(size.length() / 2000.0.pow(1.0 / measures.dimension(traveler.drawing)), 3.5)
  paint_shallows(pen, polygon(trace_land(survey, size + shallows[0], grain * 4.0)))
  paint_land(pen, polygon(trace_land(survey, size + 4.0, grain)))
  paint_traveler(pen, survey.traveler_place(), pace)
}

// A pen for a blank canvas, which measures from the middle and has y pointing up.
fn fresh_pen(canvas: HTMLCanvasElement, size: Point) -> CanvasRenderingContext2D? {
  ratio = min(window.device_pixel_ratio, 2.0)
  (width, height) =
    ((size.x * ratio).to_int_clamped(1, 8192), (size.y * ratio).to_int_clamped(1, 8192))
  if canvas.width != width { canvas.width = width }
  if canvas.height != height { canvas.height = height }

  pen = try canvas.get_context("2d")
  pen.reset_transform()
  pen.clear_rect(0, 0, width, height)
  pen.translate(F64(width) / 2.0, F64(height) / 2.0)
  pen.scale(ratio, -ratio)
  pen.line_join = :round
  pen.line_cap = :round
  pen
}

fn polygon(points: [Point]) -> Path2D {
  path = Path2D()
  for point in points { path.line_to(point.x, point.y) }
  path.close_path()
  path
}

fn paint_shallows(pen: CanvasRenderingContext2D, shore: Path2D) {
  pen.stroke_style = "rgb(58 168 196 / 0.09)"
  for width in shallows {
    pen.line_width = width
    pen.stroke(shore)
  }
}

fn paint_land(pen: CanvasRenderingContext2D, land: Path2D) {
  // Where the coast crosses itself, this rule still leaves land on one side and sea on the other.
  pen.fill_style = "#22392f"
  pen.fill(land, :evenodd)
  pen.stroke_style = "#d5dfc4"
  pen.line_width = 1
  pen.stroke(land)
}

// A traveler who laps the island several times a second would only flicker, so they fade away.
fn paint_traveler(pen: CanvasRenderingContext2D, place: Point, pace: Pace) {
  opacity = ((3.0 - pace.octave(1)) / 2.0).clamp(0.0, 1.0)
  for (radius, alpha) in [(20.0, 0.1), (12.0, 0.22), (5.5, 1.0)] {
    pen.fill_style = "rgb(255 250 235 / {(alpha * opacity).to_fixed(3)})"
    pen.begin_path()
    pen.arc(place.x, place.y, radius, 0, tau)
    pen.fill()
  }
}
