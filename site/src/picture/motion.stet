// Curves for animation. Everything that moves is a function of the film's time, so pausing the
// film freezes it all.

// Goes from 0 at `start` to 1 after `length`, and stays there.
pub fn progress(time: F64, start: F64, length: F64) -> F64 {
  ((time - start) / length).clamp(0.0, 1.0)
}

// The same, but it starts and stops gently.
pub fn ease(time: F64, start: F64, length: F64) -> F64 {
  share = progress(time, start, length)
  share * share * (3.0 - 2.0 * share)
}

pub fn mix(from: F64, to: F64, share: F64) -> F64 { from + (to - from) * share }

// A number from 0 to 1 that looks random, and is always the same for the same `seed`.
pub fn noise(seed: Int) -> F64 {
  ((F64(seed) * 12.9898).sin_full_range() * 43758.5453).floor_mod(1.0)
}
