// Puts the whole scene together, from back to front.
import ../dominoes/players { Player }
import ../paint/cup { Cup, Slosh }
import ../paint/domino { Domino }
import ../paint/easing { arc, shudder }
import ../paint/spot { Spot }
import ../physics/line { Placed }
import ../story/inquiry { Inquiry }
import ../story/loudness { loudness_of }
import ../story/playhead { Playhead }
import ../story/script { impact, joining }
import ./burst { Burst }
import ./bystanders { Bystanders, Stain }
import ./camera { flat }
import ./colmado { Colmado }
import ./dog { Dog }
import ./festivities { Festivities }
import ./furniture { Rings, Tabletop, Undercarriage }
import ./gestures { gesture, seat }
import ./motion
import ./neighbor { Body, PlayingArm }
import ./slide

pub view Street(inquiry: Inquiry, now: Playhead) {
  live rocking = motion.rocking_table(inquiry, now)
  live pose = motion.cup(inquiry, now)
  live is_wincing = motion.violence(inquiry, now) > 0.2 and 0.0 < motion.aftermath(now) < 0.4
  live rattle = motion.violence(inquiry, now) * shudder(motion.aftermath(now), 5.0)
  live spread = script.through(inquiry, now, :splash, 0, 250).sqrt()

  <Colmado rattle={@rattle}/>
  for player in [Player.tata, Player.ramon] {
    <Seated player={player} inquiry={inquiry} now={now}/>
  }
  <Undercarriage
    table={inquiry.table}
    camera={@rocking}
    gaze={(-@pose.place.x / 60.0).clamp(-1.0, 1.0)}
    inset={Spot(426.0, -162.0)}
    is_wincing={@is_wincing}
  />
  <g class="top" transform={@rocking.matrix()}>
    <Tabletop/>
    <Traces inquiry={inquiry} now={now}/>
  </g>
  <Bystanders rattle={@rattle}/>
  <g transform="translate(-70 484)"><Dog fright={motion.fright(inquiry, now)}/></g>
  for player in [Player.yesenia, Player.fello] {
    <Seated player={player} inquiry={inquiry} now={now}/>
  }
  for player in Player.all {
    <Reaching player={player} inquiry={inquiry} now={now}/>
  }
  <Bang inquiry={inquiry} now={now}/>
  <Festivities inquiry={inquiry} now={now}/>
  if @spread > 0.0 { <Stain victim={inquiry.victim()} spread={@spread}/> }
  <g
    class="cup"
    transform="translate({@pose.place.pair()}) rotate({@pose.lean}) scale({@pose.size})"
  >
    <Cup/>
    <Slosh amount={@pose.slosh}/>
  </g>
}

// The sound of a slam, which bursts out over the far corner of the table.
view Bang(inquiry: Inquiry, now: Playhead) {
  slam = script.current_turn(inquiry, now)?.slam else return
  size = (0.45 + motion.violence(inquiry, now)) * min(arc(motion.aftermath(now)) * 3.0, 1.0)

  <g
    class="by-{slam.player.name}"
    transform="translate(0 -282) rotate({slam.number % 3 * 6 - 7}) scale({size})"
  >
    <Burst words={loudness_of(slam.force).noise} face="var(--own)"/>
  </g>
}

view Seated(player: Player, inquiry: Inquiry, now: Playhead) {
  live pose = gesture(player, inquiry, now)
  live tiles = script.game_at(inquiry, now, 0).hand(player).size

  <g transform={seat(player).transform()}>
    <Body player={player} mood={@pose.mood} tiles={@tiles} lean={@pose.lean}/>
  </g>
}

view Reaching(player: Player, inquiry: Inquiry, now: Playhead) {
  live pose = gesture(player, inquiry, now)
  live slam = script.current_turn(inquiry, now)?.slam

  <g transform={seat(player).transform()}>
    if @slam is some(slam) and slam.player == player and now.through(now.step(), 0, impact) < 1.0 {
      <g transform="translate({@pose.hand.pair()}) rotate(-65) translate(36 0) scale(.8)">
        <Domino first={slam.tile.low} second={slam.tile.high}/>
      </g>
    }
    <PlayingArm player={player} hand={@pose.hand} lean={@pose.lean}/>
  </g>
}

// Each hop so far has left a ring, and each slam a tile. The newest may still be sliding.
view Traces(inquiry: Inquiry, now: Playhead) {
  live slammed = script.game_at(inquiry, now, impact).line.size
  live joined = script.game_at(inquiry, now, joining).line.size

  <Rings hops={inquiry.hops[..@slammed]}/>
  for i in 0..@joined {
    <Laid tile={line.placed[i]} middle={flat(line.placed[i].middle)}/>
  }
  if @joined < @slammed {
    <Laid tile={line.placed[@joined]} middle={slide.middle(inquiry.hops[@joined], now)}/>
  }
}

view Laid(tile: Placed, middle: Spot) {
  (x, y) = (tile.along.x, tile.along.y)
  turned = "matrix({x} {y} {-y} {x} {middle.pair()})"

  <rect
    x="-35"
    y="-17"
    width="70"
    height="34"
    rx="5"
    fill="var(--ink)"
    transform="translate(7 7) {turned}"
  />
  <g class="laid" transform={turned}><Domino first={tile.first} second={tile.second}/></g>
}
