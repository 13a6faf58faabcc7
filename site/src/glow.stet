// Lights up each level around the traveler, in the color of its role.
import browser
import math { tau }
import ./coast { Segment }
import ./roles { Shares, fade_begins, melody_begins, shares_at }
import ./score { Score }
import ./survey { Survey }

// A quick level stays lit for this long, so that it glows steadily and doesn't flash.
const afterglow_seconds = 0.5

// A level isn't lit if its segments are too small to make out.
const least_pixels = 2.0

// A level's line fades toward its ends in this many steps.
const shade_count = 8

const ripple_seconds = 1.4
const ripple_pixels = 46.0

pub fn paint_levels(pen: CanvasRenderingContext2D, survey: Survey, score: Score) {
  for level in score.levels_in(melody_begins, fade_begins) {
    octave = score.pace.octave(level)
    seconds = max(1.25 / octave.exp2(), afterglow_seconds)
    segments = survey.nearby(level, seconds)
    if segments.is_empty() { break }
    pixels = segments.sum(segment => segment.span.length()) / F64(segments.size)
    if pixels < least_pixels { break }

    pen.stroke_style = color_of(shares_at(octave))
    paint_ripples(pen, survey, segments, shares_at(octave).melody)

    // The longest lines are thin too, or they'd hide the coast.
    pen.line_width = min(pixels / least_pixels - 0.9, (80.0 / pixels).clamp(1.0, 2.5))
    stroke_fading(pen, segments, segment => 1.0 - (survey.seconds_ahead(segment) / seconds).powi(2))
  }
}

// A ring spreads from each corner that has just changed the note.
fn paint_ripples(
  pen: CanvasRenderingContext2D,
  survey: Survey,
  segments: [Segment],
  strength: F64,
) {
  if strength == 0.0 { return }
  pen.line_width = 1.25
  for segment in segments {
    age = (segment.lasts / 2.0 - survey.seconds_ahead(segment)) / ripple_seconds
    if not (0.0 < age < 1.0) { continue }
    pen.global_alpha = 0.7 * strength * (1.0 - age)
    pen.begin_path()
    pen.arc(segment.start.x, segment.start.y, ripple_pixels * age.sqrt(), 0, tau)
    pen.stroke()
  }
}

fn stroke_fading(pen: CanvasRenderingContext2D, segments: [Segment], opacity: fn(Segment) -> F64) {
  paths = List.filled_by(shade_count + 1, _ => Path2D())
  for segment in segments {
    path = paths[(opacity(segment) * F64(shade_count)).round().to_int_clamped(0, shade_count)]
    path.move_to(segment.start.x, segment.start.y)
    path.line_to(segment.end().x, segment.end().y)
  }

  // The last shade is opaque, which leaves the pen as it was.
  for shade in 1..=shade_count {
    pen.global_alpha = F64(shade) / F64(shade_count)
    pen.stroke(paths[shade])
  }
}

// This mixes the colors that style.css gives the three roles, so a handover can be seen too.
fn color_of(shares: Shares) -> Text {
  Shares { melody, rhythm, tone } = shares
  total = melody + rhythm + tone
  if total == 0.0 { return "transparent" }

  red = (255.0 * melody + 255.0 * rhythm + 111.0 * tone) / total
  green = (200.0 * melody + 138.0 * rhythm + 227.0 * tone) / total
  blue = (87.0 * melody + 128.0 * rhythm + 225.0 * tone) / total
  "rgb({red.to_fixed(0)} {green.to_fixed(0)} {blue.to_fixed(0)} / {total.to_fixed(2)})"
}

expect color_of(shares_at(0.0)) == "rgb(255 169 108 / 1.00)"
expect color_of(shares_at(13.5)) == "rgb(111 227 225 / 0.50)"
