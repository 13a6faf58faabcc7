import site
import widgets/tooltips
import ./journey
import ./keys { Keys }
import ./ladder { Ladder }
import ./map { CoastMap }
import ./ruler { Measurements, ZoomButtons }
import ./speaker { VolumeSlider }

const config = site.Config { base: "./" }

view Page() {
  <main
    class="dark"
    on.keydown={
      speaker.wake()
      keys.press(event)
    }
    on.keyup={keys.lift(event)}
    on.pointerdown={
      if not event.touch { speaker.wake() }
      keys.notice_pointer()
    }
    on.pointerup={speaker.wake()}
    // While someone is playing, the wheel zooms wherever the pointer happens to be.
    on.wheel={if journey.is_walking { map.zoom_by_wheel(event) }}
  >
    <header>
      <h1>"Zoom Along the Coast"</h1>
      <p>"One shape, heard at every scale: as a melody, a rhythm and a tone."</p>
    </header>
    <div class="sea"><CoastMap/><Measurements/></div>
    <div class="controls"><Keys/><ZoomButtons/><VolumeSlider/></div>
    <Ladder/>
    <tooltips.Tooltips/>
  </main>
}
