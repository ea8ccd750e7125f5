// When each thing happens in a replay. Its first step sets the scene, each turn has a step, and
// then comes a step for each beat of the finale.
import ../dominoes/afternoon { Turn }
import ../dominoes/game { Game }
import ../physics/journey { Hop }
import ./inquiry { Inquiry }
import ./playhead { Playhead, ticks_per_step }

// `trail` and `stance` are Exhibit A.
pub type Beat = fall | splash | relief | thanks | cheer | toast | trail | stance

// The ticks of a turn's step at which the hand is highest, the tile hits, the cup comes down, and
// the tile reaches the line.
pub const windup = 250
pub const impact = 340
pub const landing = 620
pub const joining = 800

pub fn finale(inquiry: Inquiry) -> List<Beat> {
  // The replay tells of a spill just if the cup leaves the table, and of a trail just if it moves.
  spec has_left = inquiry.hops.any(hop => not hop.to.is_on_table())
  claim result.has(:fall) == has_left and result.has(:splash) == has_left
  claim result.has(:trail) == inquiry.hops.any(hop => hop.to != journey.cup_start)

  match inquiry.ending() {
    :spilled(_) => [:fall, :splash, :trail, :stance]
    :saved(_) => [:relief, :thanks, :trail, :stance]
    :cured => [:cheer, :toast]
  }
}

pub fn last_tile_step(inquiry: Inquiry) -> Int { inquiry.turns.size }

pub fn step_count(inquiry: Inquiry) -> Int { last_tile_step(inquiry) + 1 + finale(inquiry).size }

pub fn current_beat(inquiry: Inquiry, now: Playhead) -> Beat? {
  finale(inquiry).get(now.step() - last_tile_step(inquiry) - 1)
}

// The share of a stretch of this beat that has gone by. It stays at 0 in a story without that beat.
pub fn through(inquiry: Inquiry, now: Playhead, beat: Beat, from: Int, to: Int) -> F64 {
  position = finale(inquiry).find(beat) else return 0.0
  now.through(last_tile_step(inquiry) + 1 + position, from, to)
}

pub fn current_turn(inquiry: Inquiry, now: Playhead) -> Turn? { inquiry.turns.get(now.step() - 1) }

// How many turns have got as far as this tick of their step.
fn turns_past(now: Playhead, tick: Int, turns: Size) -> Size {
  require 0 <= tick < ticks_per_step

  // A turn counts just while the playhead is past its moment, so scrolling back takes the turns
  // away in order, each at the very place where it was added.
  claim result <= turns
  claim every turn in 0..turns {
    (turn < result) == (now.ticks >= (turn + 1) * ticks_per_step + tick)
  }

  (now.ticks - tick).floor_div(ticks_per_step).clamp(0, turns)
}

// The game after every turn that has got as far as this tick.
pub fn game_at(inquiry: Inquiry, now: Playhead, tick: Int) -> Game {
  claim if now.ticks < ticks_per_step + tick { result == inquiry.turns[0].before }
  claim every i, turn in inquiry.turns {
    moment = (i + 1) * ticks_per_step + tick
    is_latest = i == inquiry.turns.size - 1 or now.ticks < moment + ticks_per_step
    if now.ticks >= moment and is_latest { result == turn.after }
  }

  played = turns_past(now, tick, inquiry.turns.size)
  if played == 0 { inquiry.turns[0].before } else { inquiry.turns[played - 1].after }
}

pub fn landed_hops(inquiry: Inquiry, now: Playhead) -> List<Hop> {
  inquiry.hops[..game_at(inquiry, now, landing).line.size]
}
