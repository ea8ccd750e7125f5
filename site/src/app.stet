import site
import widgets/tooltips
import ./chapters/cast { Cast }
import ./chapters/evidence { Evidence }
import ./chapters/ledger { Ledger }
import ./chapters/opening { Opening }
import ./chapters/replay { Replay }
import ./chapters/verdict { Verdict }
import ./story/inquiry { Inquiry }

const config = site.Config { base: "./" }

view Page() {
  live original = Inquiry(none)

  <main class="light">
    <Opening inquiry={@original}/>
    <Cast dealt={@original.turns[0].before}/>
    <Investigation id="original" inquiry={@original}/>
    <tooltips.Tooltips delay={80ms}/>
    <div id="reading-line"></div>
  </main>
}

view Investigation(id: Literal, inquiry: Inquiry) {
  <article id={id} tabindex="-1">
    <Replay id={id} inquiry={inquiry}/>
    <Evidence inquiry={inquiry}/>
    <Verdict inquiry={inquiry}/>
    <Ledger inquiry={inquiry}/>
  </article>
}
