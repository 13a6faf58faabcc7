// Paints the map on a canvas.
import browser
import math { tau }
import ./glow { paint_levels }
import ./measures { dimension }
import ./outline { trace_land }
import ./point { Point }
import ./score { Score }
import ./shading { Shading }
import ./survey { Survey }

// The widths of the contours on each side of the shore, in pixels. They overlap, so the nearest is
// the palest.
const contours = [120.0, 72.0, 38.0, 16.0]

pub fn paint_map(canvas: HTMLCanvasElement, size: Point, score: Score, edit shading: Shading) {
  pen = fresh_pen(canvas, size) else return
  survey = Survey(score.traveler, score.pace.zoom, min(size.x, size.y) / 2.0)
  shading.follow(score.traveler, survey, size)

  // A rougher coast has more segments of any one size, so it's drawn with less detail.
  roughness = dimension(score.traveler.drawing)
  grain = max(size.length() / 2000.0.pow(1.0 / roughness), 3.5)
  paint_contours(pen, survey, size, grain)
  shore = polygon(trace_land(survey, size + 4.0, grain))
  paint_land(pen, shore, size, shading)
  paint_shore(pen, shore, roughness)
  paint_levels(pen, survey, score)
  paint_traveler(pen, survey.traveler_place(), score)
}

// A pen for a blank canvas, which measures from the middle and has y pointing up.
fn fresh_pen(canvas: HTMLCanvasElement, size: Point) -> CanvasRenderingContext2D? {
  ratio = min(window.device_pixel_ratio, 2.0)
  (width, height) =
    ((size.x * ratio).to_int_clamped(1, 8192), (size.y * ratio).to_int_clamped(1, 8192))
  if canvas.width != width { canvas.width = width }
  if canvas.height != height { canvas.height = height }

  pen = try canvas.get_context("2d")
  pen.reset_transform()
  pen.clear_rect(0, 0, width, height)
  pen.translate(F64(width) / 2.0, F64(height) / 2.0)
  pen.scale(ratio, -ratio)
  pen.line_join = :round
  pen.line_cap = :round
  pen
}

fn polygon(points: [Point]) -> Path2D {
  path = Path2D()
  for point in points { path.line_to(point.x, point.y) }
  path.close_path()
  path
}

fn paint_land(pen: CanvasRenderingContext2D, shore: Path2D, size: Point, shading: Shading) {
  land = Path2D(shore)
  if shading.is_inside_out { land.rect(-size.x, -size.y, 2.0 * size.x, 2.0 * size.y) }

  // The contours show through the land.
  pen.fill_style = "rgb(70 90 20 / 0.6)"

  // Where the coast crosses itself, this rule still leaves land on one side and sea on the other.
  pen.fill(land, :evenodd)
}

fn paint_shore(pen: CanvasRenderingContext2D, shore: Path2D, roughness: F64) {
  // A shore that covers most of the map is drawn faintly, or it would hide everything else.
  pen.stroke_style = "rgb(232 232 196 / {(2.1 - roughness).to_fixed(2)})"
  pen.line_width = 1
  pen.stroke(shore)
}

// Wide lines are the slowest thing to paint, so they follow a simpler outline.
fn paint_contours(pen: CanvasRenderingContext2D, survey: Survey, size: Point, grain: F64) {
  pen.stroke_style = "rgb(50 170 215 / 0.13)"
  for width in contours {
    pen.line_width = width
    pen.stroke(polygon(trace_land(survey, size + width, grain * (2.5 + width / 25.0))))
  }
}

// A traveler who laps the island several times a second would only flicker, so they fade away.
fn paint_traveler(pen: CanvasRenderingContext2D, place: Point, score: Score) {
  opacity = ((3.0 - score.pace.octave(1)) / 2.0).clamp(0.0, 1.0)
  for (radius, alpha) in [(7.0 + 12.0 * score.loudness(), 0.22), (5.0, 1.0)] {
    pen.fill_style = "rgb(255 250 235 / {(alpha * opacity).to_fixed(3)})"
    pen.begin_path()
    pen.arc(place.x, place.y, radius, 0, tau)
    pen.fill()
  }
}
