// Curves for movement. Each takes a share of the way through, from 0 to 1.

pub const pi = 3.141592653589793

pub fn mix(from: F64, to: F64, share: F64) -> F64 { from * (1.0 - share) + to * share }

pub fn smooth(share: F64) -> F64 { share * share * (3.0 - 2.0 * share) }

// Rises from 0 to 1 and falls back, as a thing that's tossed does.
pub fn arc(share: F64) -> F64 { 4.0 * share * (1.0 - share) }

// Swings to each side in turn, and dies away.
pub fn shudder(share: F64, swings: F64) -> F64 {
  if share >= 1.0 { 0.0 } else { (share * swings * pi).sin() * (1.0 - share) }
}
