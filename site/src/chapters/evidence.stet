// The rest of the evidence, as shop signs on painted walls.
import ../charts/distances { Distances }
import ../charts/force_and_quality { ForceAndQuality }
import ../charts/tile_columns { SavedChart, SpilledChart }
import ../paint/lettering { Lettered }
import ../physics/journey { Hop }
import ../story/findings
import ../story/inquiry { Inquiry }

pub view Evidence(inquiry: Inquiry) {
  <Exhibit
    letter="b"
    title="Is louder better?"
    slogan="Más vale maña que fuerza"
    finding={findings.force_and_quality(inquiry)}
    footnote="The sign says that skill beats strength. A play’s quality is how many points better it ends than the worst choice would, if everyone plays perfectly from there."
  >
    <ForceAndQuality inquiry={inquiry}/>
  </Exhibit>

  match inquiry.ending() {
    :spilled(_) => {
      <WhoMovedIt inquiry={inquiry}/>
      <LastTile inquiry={inquiry}/>
    }
    :saved(closest) => {
      <WhoMovedIt inquiry={inquiry}/>
      <ClosestCall inquiry={inquiry} closest={closest}/>
    }

    // The other exhibits are about a cup that has moved.
    :cured => {}
  }
}

view WhoMovedIt(inquiry: Inquiry) {
  <Exhibit
    letter="c"
    title="Who moved it?"
    slogan="Se hacen mudanzas"
    finding={findings.distances(inquiry)}
    footnote="The sign offers a moving service. Each block is one hop, charged to whoever slammed, whichever way it went. Inches courtesy of Don Fello’s tape."
  >
    <Distances inquiry={inquiry}/>
  </Exhibit>
}

view LastTile(inquiry: Inquiry) {
  <Exhibit
    letter="d"
    title="The last tile"
    slogan="La última y nos vamos"
    finding={findings.last_tile(inquiry)}
    footnote="The sign says one more and we’ll go. The cup falls as soon as its middle is past the edge."
  >
    <SpilledChart inquiry={inquiry}/>
  </Exhibit>
}

view ClosestCall(inquiry: Inquiry, closest: Hop) {
  <Exhibit
    letter="d"
    title="The closest call"
    slogan="Casi no cuenta"
    finding={findings.closest_call(inquiry, closest)}
    footnote="The sign says that almost doesn’t count. The distance to the edge is measured from the middle of the cup."
  >
    <SavedChart inquiry={inquiry} closest={closest}/>
  </Exhibit>
}

view Exhibit(
  letter: Literal,
  title: Str,
  slogan: Str,
  finding: Str,
  footnote: Str,
  children: view(),
) {
  <section class="exhibit exhibit-{letter}">
    <div class="account">
      <p class="kicker">"Exhibit {letter}"</p>
      <h2><Lettered words={title}/></h2>
      <p class="finding">{finding}</p>
      <p class="footnote">{footnote}</p>
    </div>
    <figure class="sign">
      <figcaption lang="es"><Lettered words={slogan}/></figcaption>
      <div class="chart">children()</div>
    </figure>
  </section>
}
