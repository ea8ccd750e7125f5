import site
import ./chapters/cast { Cast }
import ./chapters/opening { Opening }
import ./chapters/replay { Replay }
import ./story/inquiry { Inquiry }

const config = site.Config { base: "./" }

view Page() {
  live original = Inquiry(none)

  <main class="light">
    <Opening inquiry={@original}/>
    <Cast dealt={@original.turns[0].before}/>
    <article id="original"><Replay id="original" inquiry={@original}/></article>
    <div id="reading-line"></div>
  </main>
}
