// How each afternoon that the reader has tried came out, with a square for each leg and fold.
import ../charts/small_trail { SmallTrail }
import ../paint/lettering { Lettered }
import ../physics/wobble { Leg, Napkin, folds }
import ../story/figures { mm }
import ../story/findings
import ../story/inquiry { Ending, Inquiry }

pub const square_count = Leg.all.size * folds.size

table title(ending: Ending) -> Literal {
  :spilled(_) => "Spilled"
  :saved(_)   => "Saved"
  :cured      => "Cured"
}

pub view Scoreboard(original: Inquiry, tried: List<Napkin>, wedged: Napkin, on.wedge: Napkin) {
  live kept = tried.count(napkin => Inquiry(napkin).ending() is not :spilled(_))

  <section class="scoreboard">
    <div class="score">
      <h2><Lettered words="The score"/></h2>
      <p class="count">"{tried.size} of {square_count} tried, of which {@kept} kept the coffee."</p>
      <div class="square">
        <b>{findings.napkin_label(original)}</b>
        <Outcome inquiry={original}/>
      </div>
    </div>
    <div class="board" role="group" aria-label="Wedge any fold under any leg">
      // Each square names its own leg and fold, so the headings are only for the eye.
      <div class="fold-heading"></div>
      for leg in Leg.all {
        <div aria-hidden="true"><Lettered words={leg.name}/></div>
      }
      for fold in folds {
        <div class="fold-heading" aria-hidden="true"><Lettered words={mm(fold)}/></div>
        for leg in Leg.all {
          napkin = Napkin(leg, fold)
          <button
            class="plain square"
            data-square="{leg.name}-{fold}"
            aria-current={napkin == wedged}
            on.click={on.wedge(napkin)}
          >
            <b>"{mm(fold)}, " <span>"{leg.name} leg"</span></b>
            if tried.has(napkin) { <Outcome inquiry={Inquiry(napkin)}/> } else { <Untried/> }
          </button>
        }
      }
    </div>
  </section>
}

view Outcome(inquiry: Inquiry) {
  <span class="map"><SmallTrail hops={inquiry.hops}/></span>
  <span class="ending" data-ending={title(inquiry.ending())}>
    <Lettered words={title(inquiry.ending())}/>
  </span>
  <span class="summary">{findings.summary(inquiry)}</span>
}

// This is given no napkin, so it has nothing to give away.
view Untried() {
  <span class="map"><SmallTrail hops={[]}/></span>
  <span class="summary">"Not tried"</span>
}
