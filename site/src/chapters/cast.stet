// Introduces the four players, and shows what each was dealt.
import ../dominoes/game { Game }
import ../dominoes/players { Player }
import ../paint/domino { Hand }
import ../paint/lettering { Lettered }
import ../paint/spot { Spot }
import ../scene/neighbor { Body, PlayingArm }

table introduction(player: Player) -> Str {
  :tata    => "Taught half the block its arithmetic, and still counts every tile."
  :ramon   => "Keeps the barrio’s motorbikes running. Plays so that the next street can follow."
  :yesenia => "A nurse, just off her shift. She learned the game from Doña Tata."
  :fello   => "A tailor for fifty years. Measures twice, and plays once."
}

pub view Cast(dealt: Game) {
  <section class="cast">
    <h2><Lettered words="The neighbors"/></h2>
    <p class="standfirst">
      "They meet every Sunday outside the colmado, the corner store. Partners sit across from each "
      "other. You match an end of the line if you can, and knock if you can’t. "
      "The first to run out of tiles wins for both."
    </p>
    <ul>
      for player in Player.all {
        <li class="by-{player.name}">
          <svg class="portrait" viewBox="-130 -320 300 290" aria-hidden="true">
            <circle cx="14" cy="-170" r="132" fill="var(--paper)" opacity=".7"/>
            <Body
              player={player}
              mood={if player == :ramon { :cheering } else { :calm }}
              tiles={7}
            />
            <PlayingArm
              player={player}
              hand={if player == :ramon { Spot(122.0, -220.0) } else { Spot(104.0, -8.0) }}
            />
          </svg>
          <h3><Lettered words={player.label}/></h3>
          <p>{introduction(player)}</p>
          <p class="kicker">"With {player.partner().label}"</p>
          <div><Hand tiles={dealt.hand(player)}/></div>
        </li>
      }
    </ul>
  </section>
}
