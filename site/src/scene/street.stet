// Puts the whole scene together, from back to front.
import ../dominoes/players { Player }
import ../paint/cup { Cup, Slosh }
import ../paint/domino { Domino }
import ../paint/easing { smooth }
import ../paint/spot { Spot }
import ../physics/line { Placed }
import ../physics/wobble { slam_spot }
import ../story/inquiry { Inquiry }
import ../story/playhead { Playhead }
import ../story/script { impact, joining }
import ./camera { flat }
import ./furniture { Ring, Tabletop, Undercarriage }
import ./gestures { gesture, seat }
import ./motion
import ./neighbor { Body, PlayingArm }

pub view Street(inquiry: Inquiry, now: Playhead) {
  live rocking = motion.rocking_table(inquiry, now)
  live pose = motion.cup_on_table(inquiry, now)
  live is_wincing = motion.violence(inquiry, now) > 0.2 and 0.0 < motion.aftermath(now) < 0.4

  for player in [Player.tata, Player.ramon] {
    <Seated player={player} inquiry={inquiry} now={now}/>
  }
  <Undercarriage
    table={inquiry.table}
    camera={@rocking}
    gaze={(-@pose.place.x / 60.0).clamp(-1.0, 1.0)}
    is_wincing={@is_wincing}
  />
  <g class="top" transform={@rocking.matrix()}>
    <Tabletop/>
    <Traces inquiry={inquiry} now={now}/>
  </g>
  for player in [Player.yesenia, Player.fello] {
    <Seated player={player} inquiry={inquiry} now={now}/>
  }
  for player in Player.all {
    <Reaching player={player} inquiry={inquiry} now={now}/>
  }
  <g class="cup" transform="translate({@pose.place.pair()}) rotate({@pose.lean})">
    <Cup/>
    <Slosh amount={@pose.slosh}/>
  </g>
}

view Seated(player: Player, inquiry: Inquiry, now: Playhead) {
  live pose = gesture(player, inquiry, now)
  live tiles = script.game_at(inquiry, now, 0).hand(player).size

  <g transform={seat(player).transform()}>
    <Body player={player} mood={@pose.mood} tiles={@tiles} lean={@pose.lean}/>
  </g>
}

view Reaching(player: Player, inquiry: Inquiry, now: Playhead) {
  live pose = gesture(player, inquiry, now)
  live slam = script.current_turn(inquiry, now)?.slam

  <g transform={seat(player).transform()}>
    if @slam is some(slam) and slam.player == player and now.through(now.step(), 0, impact) < 1.0 {
      <g transform="translate({@pose.hand.pair()}) rotate(-65) translate(36 0) scale(.8)">
        <Domino first={slam.tile.low} second={slam.tile.high}/>
      </g>
    }
    <PlayingArm player={player} hand={@pose.hand} lean={@pose.lean}/>
  </g>
}

// Each slam so far has left a ring and a tile. The newest tile may still be sliding to the line.
view Traces(inquiry: Inquiry, now: Playhead) {
  live slammed = script.game_at(inquiry, now, impact).line.size
  live joined = script.game_at(inquiry, now, joining).line.size

  // This cuts off the part of a ring that would hang over the edge.
  <svg x="-400" y="-400" width="800" height="800" viewBox="-400 -400 800 800">
    for i in 0..@slammed { <Ring place={inquiry.hops[i].from}/> }
  </svg>
  for i in 0..@joined {
    <Laid tile={line.placed[i]} middle={flat(line.placed[i].middle)}/>
  }
  if @joined < @slammed {
    tile = line.placed[@joined]
    start = flat(slam_spot(inquiry.hops[@joined].slam.player))
    <Laid
      tile={tile}
      middle={start.toward(flat(tile.middle), smooth(now.through(now.step(), 540, joining)))}
    />
  }
}

view Laid(tile: Placed, middle: Spot) {
  (x, y) = (tile.along.x, tile.along.y)
  turned = "matrix({x} {y} {-y} {x} {middle.pair()})"

  <rect
    x="-35"
    y="-17"
    width="70"
    height="34"
    rx="5"
    fill="var(--ink)"
    transform="translate(7 7) {turned}"
  />
  <g class="laid" transform={turned}><Domino first={tile.first} second={tile.second}/></g>
}
