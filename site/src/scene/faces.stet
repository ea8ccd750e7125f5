// The neighbors' heads, centered on the origin and turned a little to the right.
import ../dominoes/players { Player }

pub type Mood = calm | cheering | surprised | relieved | laughing

const dark_hair = "#241410"
const gray_hair = "#e4e0dc"

pub view Head(player: Player, mood: Mood) {
  <HairBehind player={player}/>
  <path
    d="M-42 -8 C-44 -60 46 -60 45 -8 C46 30 28 50 6 50 C-20 50 -42 28 -42 -8 Z"
    fill="var(--skin)"
  />
  <path d="M-38 -6 C-56 -14 -56 20 -37 17" fill="var(--skin)"/>
  <g stroke="none" fill="#d8452f" opacity=".3">
    <circle cx="-17" cy="15" r="9"/>
    <circle cx="35" cy="14" r="7"/>
  </g>
  <Eyes mood={mood}/>
  <path d="M14 0 Q25 14 15 16 Q8 18 4 14" fill="none" stroke-width="2.5"/>
  <Mouth mood={mood}/>
  <Trimmings player={player}/>
}

// A laughing head, on a disc with a rim of the player's color.
pub view Medallion(player: Player) {
  <circle cy="-10" r="82" fill="var(--paper)" stroke="var(--own)" stroke-width="9"/>
  <Head player={player} mood={:laughing}/>
}

view Eyes(mood: Mood) {
  for x in [-7, 28] {
    <g transform="translate({x} -4)" fill="none">
      match mood {
        :laughing => <path d="M-6 2 Q0 -7 6 2"/>
        :relieved => <path d="M-6 0 Q0 7 6 0"/>
        else => {
          <ellipse rx="7" ry={if mood == :surprised { 8 } else { 5 }} fill="white" stroke="none"/>
          <circle cx="2" cy="1" r="4.2" fill="var(--ink)" stroke="none"/>
        }
      }
      <path d={if mood == :surprised { "M-7 -15 Q0 -22 7 -16" } else { "M-7 -11 Q0 -16 7 -12" }}/>
    </g>
  }
}

view Mouth(mood: Mood) {
  match mood {
    :calm | :relieved => <path d="M-5 28 Q11 40 25 27" fill="none"/>
    :surprised => <ellipse cx="11" cy="33" rx="6" ry="7" fill="#5b1513"/>
    :cheering | :laughing => {
      <path d="M-6 26 Q11 29 27 25 Q23 43 10 43 Q-3 42 -6 26 Z" fill="#5b1513" stroke-width="2"/>
      <path d="M-3 28 Q11 30 24 27 L22 33 Q11 35 -1 33 Z" fill="white" stroke="none"/>
    }
  }
}

view HairBehind(player: Player) {
  if player == :tata { <circle cx="-24" cy="-54" r="23" fill={gray_hair}/> }
  if player == :yesenia {
    <g fill={dark_hair} stroke="none" transform="translate(-6 -30)">
      <circle r="56"/>
      for curl in 0..12 { <circle cx="50" r="18" transform="rotate({curl * 30})"/> }
    </g>
  }
}

view Trimmings(player: Player) {
  match player {
    :tata => {
      <path
        d="M-42 -4 C-56 -66 52 -70 46 -16 Q34 -24 18 -39 Q-6 -22 -30 -22 Q-32 -10 -42 -4 Z"
        fill={gray_hair}
      />
      <g fill="none" stroke="var(--yellow)" stroke-width="2.5">
        <circle cx="-7" cy="-2" r="14"/>
        <circle cx="29" cy="-2" r="14"/>
        <path d="M7 -4 H15 M-21 -4 L-38 -7"/>
      </g>
      <circle cx="-44" cy="21" r="5" fill="white" stroke-width="2"/>
    }
    :ramon => {
      <Mustache color={dark_hair}/>
      <path d="M-45 -16 C-50 -76 44 -78 46 -30 Z" fill="var(--navy)"/>
      <path d="M-8 -25 Q44 -46 76 -22 Q40 -26 -8 -25 Z" fill="var(--navy)"/>
      <path
        d="M10 -56 l3 7 h8 l-6 5 l2 8 l-7 -5 l-7 5 l2 -8 l-6 -5 h8 Z"
        fill="white"
        stroke="none"
      />
    }
    :yesenia => {
      <path d="M-44 -12 C-46 -66 44 -68 46 -22 C26 -46 -22 -44 -44 -12 Z" fill="var(--yellow)"/>
      <circle cx="-45" cy="29" r="12" fill="none" stroke="var(--yellow)" stroke-width="4"/>
    }
    :fello => {
      <path
        d="M-41 -8 Q-54 -26 -33 -40 Q-24 -26 -31 -4 Z M38 -34 Q50 -28 46 -14 Z"
        fill={gray_hair}
        stroke-width="2"
      />
      <path d="M-6 -30 Q10 -35 26 -30" fill="none" stroke-width="2" opacity=".4"/>
      <Mustache color={gray_hair}/>
    }
  }
}

view Mustache(color: Literal) {
  <path
    d="M-10 28 Q-2 15 11 20 Q24 14 31 26 Q20 28 11 25 Q2 29 -10 28 Z"
    fill={color}
    stroke="none"
  />
}
