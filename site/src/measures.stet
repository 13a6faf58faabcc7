// What a surveyor would say about the coast.
import ./coast { side_count }
import ./drawing { Drawing }
import ./roles { Zoom }

const side_meters = 1_000_000.0

// The similarity dimension, which is the power that makes the segments' lengths add up to 1.
pub fn dimension(drawing: Drawing) -> F64 {
  lengths = drawing.spans().map(span => span.length())
  var low = 1.0, high = 2.0
  for _ in 0..20 {
    middle = (low + high) / 2.0
    if lengths.sum(length => length.pow(middle)) > 1.0 { low = middle } else { high = middle }
  }

  low
}

// The ruler is as long as an average segment of some level. That's level 1 before any zooming, so
// the traveler covers the same number of rulers each second at every zoom.
pub fn ruler_meters(drawing: Drawing, zoom: Zoom) -> F64 {
  side_meters * (stretch(drawing) / F64(drawing.segment_count())).pow(ruler_level(drawing, zoom))
}

// The length of the whole coast by that ruler, which grows without limit as the ruler shrinks.
pub fn coast_meters(drawing: Drawing, zoom: Zoom) -> F64 {
  F64(side_count) * side_meters * stretch(drawing).pow(ruler_level(drawing, zoom))
}

fn ruler_level(drawing: Drawing, zoom: Zoom) -> F64 {
  1.0 + zoom / F64(drawing.segment_count()).log2()
}

// How many times longer each level is than the one before.
fn stretch(drawing: Drawing) -> F64 { drawing.spans().sum(span => span.length()) }
