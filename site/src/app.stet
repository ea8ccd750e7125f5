import site
import ./chapters/opening { Opening }
import ./story/inquiry { Inquiry }

const config = site.Config { base: "./" }

view Page() {
  live original = Inquiry(none)

  <main class="light">
    <Opening inquiry={@original}/>
  </main>
}
