// The state of the walk: where the traveler is, and how far the map has zoomed.
import ./presets { Preset }
import ./roles { Zoom }
import ./traveler { Traveler }

pub var traveler = Traveler(Preset.headland.drawing())
pub var zoom: Zoom = 10.0
