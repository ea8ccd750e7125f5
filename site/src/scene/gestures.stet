// Where each player sits, and what their hand and face are doing at a given playhead.
import ../dominoes/players { Player }
import ../paint/easing { pi, smooth }
import ../paint/spot { Spot }
import ../physics/wobble { slam_spot }
import ../story/inquiry { Inquiry }
import ../story/playhead { Playhead }
import ../story/script { Beat, impact, windup }
import ./faces { Mood }
import ./motion

const resting_hand = Spot(104.0, -34.0)
const brow = Spot(50.0, -236.0)
const cheering_hand = Spot(112.0, -250.0)

// `facing` is 1 for the right and -1 for the left. `lean` is how far they bend to reach the table.
pub data Seat { hips: Spot, facing: F64, lean: F64 }

pub table seat(player: Player) -> Seat {
  :tata    => Seat { hips: Spot(262.0, -84.0), facing: -1.0, lean: 7.0 }
  :ramon   => Seat { hips: Spot(-270.0, -76.0), facing: 1.0, lean: 14.0 }
  :yesenia => Seat { hips: Spot(-392.0, 290.0), facing: 1.0, lean: 30.0 }
  :fello   => Seat { hips: Spot(392.0, 290.0), facing: -1.0, lean: 30.0 }
}

pub fn Seat.transform(self) -> Text { "translate({@hips.pair()}) scale({@facing} 1)" }

// The hand is in the seat's own coordinates.
pub data Gesture { hand: Spot = resting_hand, lean: F64 = 0.0, mood: Mood = :calm }

// How far above the hips a head is, and how far to the side of the cup it stays.
const head_height = 236.0
const head_room = 124.0

pub fn gesture(player: Player, inquiry: Inquiry, now: Playhead) -> Gesture {
  intended = intended_gesture(player, inquiry, now)
  if player is :tata | :ramon { return intended }

  // The near players' heads are level with the cup, so they lean out of its way.
  chair = seat(player)
  room = (motion.cup(inquiry, now).place.x - chair.hips.x) * chair.facing - head_room
  Gesture { ..intended, lean: min(intended.lean, (room / head_height).to_degrees()) }
}

fn intended_gesture(player: Player, inquiry: Inquiry, now: Playhead) -> Gesture {
  if script.current_beat(inquiry, now) is some(beat) { return reaction(inquiry, beat, now) }

  step = now.step()
  turn = script.current_turn(inquiry, now) else return Gesture {}
  if turn.before.turn != player { return Gesture {} }

  chair = seat(player)
  offset = motion.rocking_table(inquiry, now).see(slam_spot(player)).minus(chair.hips)
  target = Spot(offset.x * chair.facing - 14.0, offset.y - 14.0)
  held = 1.0 - smooth(now.through(step, 560, 900))
  if turn.slam is none {
    reach = smooth(now.through(step, 0, windup)) * held
    knock = 22.0 * (now.through(step, windup, 560) * 2.0 * pi).sin().abs()
    return Gesture {
      hand: resting_hand.toward(target, reach).raised(knock),
      lean: chair.lean * reach,
    }
  }

  violence = motion.violence(inquiry, now)
  raised = resting_hand.toward(
    Spot(124.0, -130.0 - 170.0 * violence),
    smooth(now.through(step, 0, windup)),
  )
  strike = now.through(step, windup, impact).powi(2)
  Gesture {
    hand: resting_hand.toward(raised.toward(target, strike), held),
    lean: chair.lean * strike * held,
    mood: if violence > 0.3 and strike * held > 0.3 { :cheering } else { :calm },
  }
}

// Once the game is over, the four of them feel the same way.
fn reaction(inquiry: Inquiry, beat: Beat, now: Playhead) -> Gesture {
  moved = smooth(script.through(inquiry, now, beat, 0, 300))
  wave = Spot(16.0 * (script.through(inquiry, now, beat, 300, 900) * 4.0 * pi).sin(), 0.0)
  match beat {
    :fall => Gesture { mood: :surprised }
    :relief => Gesture { hand: resting_hand.toward(brow, moved).plus(wave), mood: :relieved }
    :thanks => Gesture { hand: brow.toward(resting_hand, moved), mood: :laughing }
    :cheer => Gesture {
      hand: resting_hand.toward(cheering_hand, moved).plus(wave),
      mood: :cheering,
    }
    :toast => Gesture { hand: cheering_hand.plus(wave), mood: :laughing }
    :splash | :trail | :stance => Gesture { mood: :laughing }
  }
}
