// What the ruler measures, and the buttons that change it.
import icons { Icon }
import ./journey
import ./measures { coast_meters, dimension, ruler_meters }
import ./roles { Zoom, deepest_zoom }
import ./second_finger { TapButton }
import ./wording { length_text }

// The zooms where level 1 plays each of its roles.
table Stop | label: Str | zoom: Zoom {
  buzz     | "Buzz"     | 0.0
  beat     | "Beat"     | 6.5
  tune     | "Tune"     | journey.first_zoom
}

pub view Measurements() {
  <dl>
    <div><dt>"Ruler"</dt><dd>{length_text(ruler_meters(journey.drawing, journey.zoom))}</dd></div>
    <div>
      <dt>"Coast measures"</dt><dd>{length_text(coast_meters(journey.drawing, journey.zoom))}</dd>
    </div>
    <div><dt>"Dimension"</dt><dd>{dimension(journey.drawing).to_fixed(2)}</dd></div>
  </dl>
}

pub view ZoomButtons() {
  <div class="segmented" role="group" aria-label="Zoom">
    <TapButton
      aria-label="Zoom out"
      disabled={journey.wanted_zoom == 0.0}
      on.press={journey.zoom_by(-1.0)}
    >
      <Icon name={icons.zoom_out}/>
    </TapButton>
    for stop in Stop.all {
      <TapButton
        aria-pressed={journey.wanted_zoom == stop.zoom}
        on.press={journey.zoom_to(stop.zoom)}
      >
        {stop.label}
      </TapButton>
    }
    <TapButton
      aria-label="Zoom in"
      disabled={journey.wanted_zoom == deepest_zoom}
      on.press={journey.zoom_by(1.0)}
    >
      <Icon name={icons.zoom_in}/>
    </TapButton>
  </div>
}
