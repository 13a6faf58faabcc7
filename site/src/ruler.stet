// What the ruler measures, and the buttons that change it.
import icons { Icon }
import ./journey
import ./measures { coast_meters, dimension, ruler_meters }
import ./roles { Zoom, deepest_zoom }
import ./wording { length_text }

// The zooms where level 1 plays each of its roles.
table Stop | label: Str | zoom: Zoom {
  buzz     | "Buzz"     | 0.0
  beat     | "Beat"     | 6.5
  tune     | "Tune"     | journey.first_zoom
}

pub view Measurements() {
  <dl>
    <div><dt>"Ruler"</dt><dd>{length_text(ruler_meters(journey.drawing, journey.zoom))}</dd></div>
    <div>
      <dt>"Coast measures"</dt><dd>{length_text(coast_meters(journey.drawing, journey.zoom))}</dd>
    </div>
    <div><dt>"Dimension"</dt><dd>{dimension(journey.drawing).to_fixed(2)}</dd></div>
  </dl>
}

pub view ZoomButtons() {
  <div class="segmented" role="group" aria-label="Zoom">
    <button
      aria-label="Zoom out"
      disabled={journey.wanted_zoom == 0.0}
      on.click={journey.as_of(event.time_stamp, () => journey.zoom_by(-1.0))}
    >
      <Icon name={icons.zoom_out}/>
    </button>
    for stop in Stop.all {
      <button
        aria-pressed={journey.wanted_zoom == stop.zoom}
        on.click={journey.as_of(event.time_stamp, () => journey.zoom_to(stop.zoom))}
      >
        {stop.label}
      </button>
    }
    <button
      aria-label="Zoom in"
      disabled={journey.wanted_zoom == deepest_zoom}
      on.click={journey.as_of(event.time_stamp, () => journey.zoom_by(1.0))}
    >
      <Icon name={icons.zoom_in}/>
    </button>
  </div>
}
