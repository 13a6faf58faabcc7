import site
import ./journey
import ./keys { Keys }
import ./map { CoastMap }

const config = site.Config { base: "./" }

view Page() {
  <main
    class="dark"
    on.keydown={keys.press(event)}
    on.keyup={keys.lift(event)}
    on.pointerdown={keys.notice_pointer()}
    // While someone is playing, the wheel zooms wherever the pointer happens to be.
    on.wheel={if journey.is_walking { map.zoom_by_wheel(event) }}
  >
    <header>
      <h1>"Zoom Along the Coast"</h1>
      <p>"One shape, heard at every scale: as a melody, a rhythm and a tone."</p>
    </header>
    <div class="sea"><CoastMap/></div>
    <div class="controls"><Keys/></div>
  </main>
}
