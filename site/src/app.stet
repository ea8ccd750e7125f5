import site
import widgets/tooltips
import ./chapters/cast { Cast }
import ./chapters/evidence { Evidence }
import ./chapters/ledger { Ledger }
import ./chapters/opening { Opening }
import ./chapters/repair { Repair }
import ./chapters/replay { Replay, ReplayFrame, jump_to }
import ./chapters/scoreboard { Scoreboard, square_count }
import ./chapters/verdict { Verdict }
import ./physics/wobble { Fold, Napkin, first_fold, shortfall }
import ./story/figures { mm }
import ./story/inquiry { Inquiry }

const config = site.Config { base: "./" }

// Scrolling back couldn't undo anything that came from the time, from chance or from an earlier
// visit. A claim can't name `sleep`, so a test checks that nothing moves while the reader is still.
claim never uses Clock
claim never uses Window.next_frame
claim never uses Random
claim never uses Storage

var fold: Fold = first_fold
var napkin: Napkin? = none
var tried: List<Napkin> = []

live original = Inquiry(none)

fn wedge(chosen: Napkin) {
  @fold = chosen.fold
  @napkin = chosen
  if not @tried.has(chosen) { @tried.push(chosen) }
  jump_to("retrial")
}

view Page() {
  <ReplayFrame class="light">
    <Opening inquiry={@original}/>
    <Cast dealt={@original.turns[0].before}/>
    <Investigation id="original" inquiry={@original}/>
    <Repair title="You fix it" fold={edit @fold} napkin={@napkin} on.wedge={wedge(value)}>
      <p>
        "The leg is {mm(shortfall)} short. The napkin came folded, with great confidence, to {mm(first_fold)}."
      </p>
      <p>
        "Fold it as you like, wedge it under any leg, and they’ll play the very same game again."
      </p>
    </Repair>
    if @napkin is some(napkin) {
      <Investigation key={napkin} id="retrial" inquiry={Inquiry(napkin)}/>
      <Repair title="Another try?" fold={edit @fold} napkin={napkin} on.wedge={wedge(value)}>
        <p>
          if @tried.size == square_count {
            "That’s every leg and every fold. Nobody has suggested a new table, and they’ll all be back on Sunday."
          } else {
            "There’s more coffee, and you have {(square_count - @tried.size).with_noun("square", "squares")} left to try on the board below."
          }
        </p>
      </Repair>
      <Scoreboard original={@original} tried={@tried} wedged={napkin} on.wedge={wedge(value)}/>
    }
    <footer>
      "The neighbors, the game and the physics are made up. Every figure is worked out from them."
    </footer>
    <tooltips.Tooltips delay={80ms}/>
  </ReplayFrame>
}

view Investigation(id: Literal, inquiry: Inquiry) {
  <article id={id} tabindex="-1">
    <Replay id={id} inquiry={inquiry}/>
    <Evidence inquiry={inquiry}/>
    <Verdict inquiry={inquiry}/>
    <Ledger inquiry={inquiry}/>
  </article>
}
