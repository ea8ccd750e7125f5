// How far the reader has scrolled through a run of steps. All movement on the page is a function of
// a Playhead, and a Playhead is a function of where the page is now. Nothing remembers how it got
// there, which is why scrolling back undoes everything.

pub const ticks_per_step = 1000

pub data Playhead { ticks: Size = 0 }

// `passed` pixels of the run are above the reading line, out of `height` in all. Each step
// waits at its start for `pause` pixels, and plays in the rest.
pub fn Playhead.at(passed: F64, height: F64, steps: Int, pause: F64 = 0.0) -> Playhead {
  require 0 < steps <= 1000
  claim result.step() < steps

  step_height = height / F64(steps)
  if step_height <= pause { return Playhead {} }
  done = (passed / step_height).floor()
  share = max(passed - done * step_height - pause, 0.0) / (step_height - pause)
  ticks = ((done + share) * F64(ticks_per_step)).round()
  Playhead { ticks: ticks.to_int_clamped(0, steps * ticks_per_step - 1) }
}

pub fn Playhead.step(self) -> Int { @ticks / ticks_per_step }

// The share of a stretch of one step that has gone by: 0 before it, and 1 after it.
pub fn Playhead.through(self, step: Int, from: Int, to: Int) -> F64 {
  (F64(@ticks - step * ticks_per_step - from) / F64(to - from)).clamp(0.0, 1.0)
}

// The end of this step, when everything has come to rest.
pub fn Playhead.settled(self) -> Playhead { Playhead { ticks: (@step() + 1) * ticks_per_step - 1 } }

expect Playhead.at(-50.0, 400.0, 4).ticks == 0
expect Playhead.at(150.0, 400.0, 4).ticks == 1500
expect Playhead.at(900.0, 400.0, 4).ticks == 3999
expect Playhead.at(0.0, 0.0, 4).ticks == 0

expect [99.0, 100.0, 160.0, 170.0].map(passed => Playhead.at(passed, 400.0, 4, pause: 60.0).ticks)
  == [975, 1000, 1000, 1250]

expect Playhead { ticks: 1500 }.through(1, 400, 800) == 0.25
expect Playhead { ticks: 1500 }.settled().ticks == 1999
