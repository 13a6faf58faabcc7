// Some coasts to start from.
import ./drawing { Bend, Drawing }

pub table Preset | label: Str {
  headland       | "Headland"
  snowflake      | "Snowflake"
  breakers       | "Breakers"
  fjords         | "Fjords"
  ramparts       | "Ramparts"
}

pub fn Preset.drawing(self) -> Drawing {
  places: List<(Int, Int)> = match self {
    :headland => [(62, 34), (132, 68), (178, 14), (226, -30)]
    :snowflake => [(100, 0), (150, 87), (200, 0)]
    :breakers => [(120, 56), (176, -36)]
    :fjords => [(52, 30), (112, 46), (128, -34), (164, 16), (214, 62), (256, 28)]
    :ramparts => [(75, 0), (75, 60), (150, 60), (150, 0), (150, -60), (225, -60), (225, 0)]
  }

  Drawing(places.map(((x, y)) => Bend { x, y })) catch _ { panic("every preset is a drawing") }
}

expect Preset.all.map(preset => preset.drawing().segment_count()) == [5, 4, 3, 7, 8]
