// Which levels have room for their rate and count. Figures that were cut off, or ran together,
// would read as other numbers.
import ./roles { Level }

const least_gap = 4.0

// Where a level's figures would go, in pixels.
pub data Label { level: Level, left: F64, right: F64 }

// The labels to show between 0 and `width`. If two are too close, the earlier one wins.
pub fn with_room(wanted: [Label], width: F64) -> List<Label> {
  // Each one that's shown is whole, and is clear of all the others.
  claim every label in result { wanted.has(label) and is_whole(label, width) }
  claim every later in 0..result.size {
    every earlier in 0..later { are_clear(result[earlier], result[later]) }
  }

  // The first is shown if it fits, and so is any other, unless one that's shown is in its way.
  claim if wanted.size > 0 and is_whole(wanted[0], width) { result.has(wanted[0]) }
  claim every label in wanted {
    if is_whole(label, width) {
      any shown in result { shown == label or not are_clear(shown, label) }
    }
  }

  var shown = List<Label>()
  for label in wanted {
    if not (label.left >= 0.0 and label.right <= width) { continue }
    if shown.all(
      other => label.left - other.right >= least_gap or other.left - label.right >= least_gap
    ) {
      shown.push(label)
    }
  }

  shown
}

spec fn is_whole(label: Label, width: F64) -> Bool { 0.0 <= label.left and label.right <= width }

spec fn are_clear(one: Label, other: Label) -> Bool {
  other.left - one.right >= 4.0 or one.left - other.right >= 4.0
}
