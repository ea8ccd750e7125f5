// The colmado's dog, who would like to sleep. `fright` runs from 0 to 1.
import ../paint/lettering { Painted }

const coat = "#d9903f"
const dark_coat = "#8f5020"

// Any more fright than this, and it leaves the ground.
pub const wide_awake = 0.15

pub view Dog(fright: F64) {
  live jump = max(fright - wide_awake, 0.0) * 110.0
  live legs = "M-46 -16 L{-76.0 + @jump * 0.1} {-6.0 + @jump * 0.4} M44 -16 L{16.0 + @jump * 0.6} {-5.0 + @jump * 0.4}"
  live tail = "M56 -30 Q88 {-16.0 - fright * 30.0} {98.0 - fright * 14.0} {-30.0 - fright * 60.0}"

  <ellipse rx="96" ry="12" fill="var(--ink)" opacity=".14"/>
  <g class="dog inked" transform="translate(0 {-@jump})" fill={coat}>
    <path d="{@legs} {@tail}" fill="none" stroke-width="19"/>
    <path d="M-58 -8 C-70 -70 70 -76 64 -14 Q60 -2 0 -4 Z"/>
    <path d="{@legs} {@tail}" fill="none" stroke={coat} stroke-width="13"/>
    <path d="M2 -55 Q8 -30 30 -36 Q44 -40 38 -49 Q22 -57 2 -55 Z" fill={dark_coat} stroke="none"/>
    <g transform="translate(-58 {-30.0 - fright.sqrt() * 24.0}) rotate({fright * 24.0 - 6.0})">
      <DogHead fright={fright}/>
    </g>
    if fright == 0.0 {
      <Painted words="zzz" x={-28.0} y={-74.0} size={13.0} face="var(--navy)"/>
    }
  </g>
}

view DogHead(fright: F64) {
  <path d="M-22 -10 C-16 -36 28 -32 26 0 Q24 22 -10 20 L-42 18 Q-56 6 -46 -4 Z"/>
  <ellipse cx="-48" cy="1" rx="6" ry="5" fill="var(--ink)"/>
  if fright > 0.0 {
    <circle class="eye" cx="-9" cy="-7" r={5.0 + fright * 6.0} fill="white" stroke-width="2"/>
    <circle cx="-9" cy="-8" r="2" fill="var(--ink)"/>
  } else {
    <path d="M-16 -5 Q-10 1 -4 -5" fill="none"/>
  }
  <path
    d="M4 -22 Q2 14 20 12 Q36 0 18 -24 Z"
    fill={dark_coat}
    transform="rotate({fright.sqrt() * -150.0} 12 -22)"
  />
}
