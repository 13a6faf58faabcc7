import site
import ./map { CoastMap }

const config = site.Config { base: "./" }

view Page() {
  <main class="dark">
    <section class="sea">
      <CoastMap/>
      <h1>"Zoom Along the Coast"</h1>
    </section>
  </main>
}
