// Where the reader folds the napkin, and wedges it under a leg.
import ../paint/cup { Cup }
import ../paint/lettering { Lettered }
import ../paint/spot { Spot }
import ../physics/journey { cup_start }
import ../physics/wobble { Fold, Leg, Napkin, Table, folds, short_leg }
import ../scene/furniture { FoldedNapkin, Tabletop, Undercarriage }
import ../scene/motion
import ../story/figures { mm }

pub view Repair(
  title: Literal,
  edit fold: Fold,
  napkin: Napkin?,
  on.wedge: Napkin,
  children: view(),
) {
  // The table tries on whichever leg is being pointed at.
  var considered: Leg? = none

  <section class="repair">
    <div class="invitation">
      <h2><Lettered words={title}/></h2>
      children()
      <FoldChooser group={title} fold={edit @fold}/>
    </div>
    <div class="workbench" role="group" aria-label="Wedge the napkin under a leg">
      <Patient
        table={Table { napkin: if @considered is some(leg) { Napkin(leg, @fold) } else { napkin } }}
      />
      for leg in Leg.all {
        <button
          class="plain yellow-button at-{leg.name}"
          aria-pressed={napkin == Napkin(leg, @fold)}
          on.click={on.wedge(Napkin(leg, @fold))}
          on.pointerenter={@considered = leg}
          on.pointerleave={@considered = none}
          on.focus={@considered = leg}
          on.blur={@considered = none}
        >
          <NapkinIcon fold={@fold}/>
          <span>
            <small>"{mm(@fold)} "</small>
            if leg == short_leg { "Short {leg.name} leg" } else { "{leg.name} leg" }
          </span>
        </button>
      }
    </div>
  </section>
}

// Each workbench needs its own `group`, since a group has only one checked button.
view FoldChooser(group: Literal, edit fold: Fold) {
  <fieldset class="folds">
    <legend class="kicker">"Fold the napkin to"</legend>
    for choice in folds {
      <label class="yellow-button">
        <input
          type="radio"
          name={group}
          value="{choice}"
          checked={choice == @fold}
          on.change={@fold = choice}
        />
        <NapkinIcon fold={choice}/>
        {mm(choice)}
      </label>
    }
  </fieldset>
}

view NapkinIcon(fold: Fold) {
  <svg viewBox="-48 -52 96 74" aria-hidden="true"><FoldedNapkin fold={fold}/></svg>
}

view Patient(table: Table) {
  camera = motion.table_at_rest(table)

  <svg viewBox="-430 -300 860 780" aria-hidden="true">
    <Undercarriage
      table={table}
      camera={camera}
      gaze={F64(table.napkin.map(napkin => napkin.leg.x - napkin.leg.y) else 0) / 2.0}
      inset={Spot(320.0, -196.0)}
    />
    <g transform={camera.matrix()}><Tabletop/></g>
    <g transform="translate({camera.see(cup_start).pair()}) scale(1.4)"><Cup/></g>
  </svg>
}
