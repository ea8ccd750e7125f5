// The game, a turn at a time. The stage stays put while a card for each step scrolls past it.
import page
import ../charts/rings { RingChart }
import ../dominoes/afternoon { Turn }
import ../dominoes/players { Player }
import ../paint/domino { Domino, Hand }
import ../paint/lettering { Lettered }
import ../scene/street { Street }
import ../story/blame
import ../story/captions
import ../story/figures { centimeters, counted, numbered }
import ../story/findings
import ../story/inquiry { Inquiry }
import ../story/playhead { Playhead }
import ../story/script { Beat }

// Goes around the whole page, for the two things that its replays share: the reading line, and
// whether a key is paging. replay.css goes by that to keep a press from scrolling past a card.
pub view ReplayFrame(children: view(), ...main) {
  var is_paging = false

  <main
    ...
    class.paging={@is_paging}
    on.keydown={@is_paging = event.key is "PageDown" | "PageUp" | " "}
    on.keyup={@is_paging = false}
  >
    children()
    <div id="reading-line"></div>
  </main>
}

// This only scrolls, and the replay follows as it always does. replay.css says where it stops.
pub fn jump_to(id: Literal) {
  Window.focus(id)
  Window.scroll_to(id)
}

pub view Replay(id: Literal, inquiry: Inquiry) {
  var now = Playhead {}
  live step = @now.step()

  task follow_scroll {
    await page.watch_rect("#{id} .steps", rect => {
      steps = rect else return
      line = page.rect("#reading-line") else return
      passed = line.y + line.height - steps.y
      exact = Playhead.at(passed, steps.height, script.step_count(inquiry), pause: line.height)
      is_still = Window.matches_media("(prefers-reduced-motion: reduce)")
      @now = if is_still { exact.settled() } else { exact }
    })
  }

  <section class="replay" aria-label="The game">
    <div class="stage">
      <svg
        class="scene"
        viewBox="-500 -490 1000 1000"
        role="img"
        aria-label={
          if script.current_beat(inquiry, @now) is not some(:trail | :stance) {
            "Four neighbors play dominoes outside a colmado"
          } else {
            "The cup’s trail, seen from above"
          }
        }
      >
        <Street inquiry={inquiry} now={@now}/>
        if script.finale(inquiry).has(:trail) { <RingChart inquiry={inquiry} now={@now}/> }
      </svg>
      if inquiry.table.napkin is not none {
        <p class="kicker reminder">{findings.napkin_label(inquiry)}</p>
      }
      <Tally inquiry={inquiry} now={@now}/>
    </div>
    <Steps inquiry={inquiry} step={@step}/>
  </section>
}

view Tally(inquiry: Inquiry, now: Playhead) {
  live game = script.game_at(inquiry, now, script.impact)
  live hops = script.landed_hops(inquiry, now)

  <ul class="tally" aria-label="Tiles in hand, and how far each player has moved the cup">
    for player in Player.all {
      <li class="by-{player.name}">
        <span>{player.label}</span>
        <b>{centimeters(blame.distance_by(@hops, player))}</b>
        <div><Hand tiles={@game.hand(player)}/></div>
      </li>
    }
  </ul>
}

view Steps(inquiry: Inquiry, step: Int) {
  live is_retrial = inquiry.table.napkin is not none

  <ol class="steps">
    <li class="notice">
      if @is_retrial {
        <button class="plain yellow-button skip" on.click={jump_to("last-tile")}>
          "Skip to the ending"
        </button>
      }
      <Notice kicker="And introducing" title="The table" words={captions.setting(inquiry.table)}/>
    </li>
    for i, turn in inquiry.turns key i {
      is_skipped_to = @is_retrial and i + 1 == script.last_tile_step(inquiry)
      <li
        id={if is_skipped_to { "last-tile" } else { none }}
        tabindex={if is_skipped_to { -1 } else { none }}
        class="turn by-{turn.before.turn.name}"
        class.current={step == i + 1}
      >
        <TurnCard inquiry={inquiry} turn={turn}/>
      </li>
    }
    for beat in script.finale(inquiry) {
      <li class="notice"><BeatCard inquiry={inquiry} beat={beat}/></li>
    }
  </ol>
}

view BeatCard(inquiry: Inquiry, beat: Beat) {
  match beat {
    :fall => <Notice kicker="The fall" title="¡Ay!" words={captions.fall(inquiry)}/>
    :splash => <Notice kicker="The damage" title="¡El café!" words={captions.splash(inquiry)}/>
    :relief => <Notice kicker="The relief" title="¡Uf!" words={captions.relief(inquiry)}/>
    :thanks => <Notice kicker="Not a drop lost" title="¡Se salvó!" words={captions.thanks}/>
    :cheer => <Notice kicker="The cure" title="¡Wepa!" words={captions.cheer(inquiry)}/>
    :toast => <Notice kicker="The party" title="¡Salud!" words={captions.toast}/>
    :trail => <Notice kicker="Exhibit A" title="The rings" words={captions.trail(inquiry)}/>
    :stance => <Notice
      kicker="Exhibit A, continued"
      title={if inquiry.table.hinge() is none { "The lean" } else { "The seesaw" }}
      words={captions.stance(inquiry.table)}
    />
  }
}

view Notice(kicker: Str, title: Str, words: Str) {
  <div class="placard">
    <p class="kicker">{kicker}</p>
    <h2><Lettered words={title}/></h2>
    <p class="words">{words}</p>
  </div>
}

view TurnCard(inquiry: Inquiry, turn: Turn) {
  <div class="placard">
    if turn.slam is some(slam) {
      <p class="kicker">{numbered("Tile", slam.number)}</p>
      <svg class="played" viewBox="-37 -19 74 38" aria-hidden="true">
        <Domino first={slam.tile.high} second={slam.tile.low}/>
      </svg>
    } else {
      <p class="kicker">"Pass"</p>
    }
    <h3>{captions.headline(turn)}</h3>
    <p class="words">{captions.about_play(turn)}</p>
    if inquiry.hop_in(turn) is some(hop) {
      if captions.about_hop(inquiry, hop) is some(remark) { <p><em>{remark}</em></p> }
      <dl>
        <div><dt>"Slam"</dt><dd>{counted(hop.slam.force, "newton")}</dd></div>
        <div>
          <dt>
            if hop.length > 0 { "Cup hops" } else { "Cup moves" }
          </dt>
          <dd>{centimeters(hop.length)}</dd>
        </div>
        <div>
          <dt>"To the edge"</dt>
          <dd>
            if hop.to.is_on_table() { {centimeters(hop.to.margin())} } else { "Over it" }
          </dd>
        </div>
      </dl>
    }
  </div>
}
