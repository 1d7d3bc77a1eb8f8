// When each bell strikes. Every time in the show is in seconds from the start of the film.

pub const beat = 0.29

// The opening title is up for this long before the first bell.
pub const lead_in = 3.2

// Claims about a moment go up to this. Even all 720 orders would take under 23 minutes.
pub const hour = 3600.0

// The takes are timed in whole ticks from the first bell, so that they fit their scenes exactly.
pub const ticks_per_beat = 12

pub fn time_of(tick: Int) -> F64 { lead_in + beat * (F64(tick) / F64(ticks_per_beat)) }

// A frame holds one order. As in a real tower, there's a beat of rest after every second one.
pub fn frame_tick(frame: Int) -> Int { ticks_per_beat * (6 * frame + frame / 2) }

pub fn frame_start(frame: Int) -> F64 { time_of(frame_tick(frame)) }

// The last frame to have started. The opening one is already waiting during the lead-in.
pub fn frame_at(time: F64) -> Int {
  claim result >= 0
  claim if 0.0 <= time <= hour {
    result <= 2000
      and (result == 0 or frame_start(result) <= time)
      and time < frame_start(result + 1)
  }

  guess = ((time - lead_in) / (6.5 * beat)).round().to_int_clamped(low: 0)
  if guess > 0 and frame_start(guess) > time { guess - 1 } else { guess }
}

// The closing scale has a beat of rest before it even if none was due, and broadens as it falls.
pub fn strike_time(frame: Int, place: Int, is_closing: Bool) -> F64 {
  if not is_closing { return frame_start(frame) + beat * F64(place) }
  frame_start(frame) + beat * (F64(frame % 2) + F64(place) * (1.25 + 0.08 * F64(place)))
}

// The bells never clash or stall: each strikes from one beat to about two after the one before.
pub proof fn striking_is_steady(frame: Int, place: Int, is_closing: Bool) {
  require 0 <= frame <= 720, 0 <= place < 5
  claim 0.28
    < strike_time(frame, place + 1, is_closing) - strike_time(frame, place, is_closing)
    < 0.6
  claim 0.28 < strike_time(frame + 1, 0, is_closing) - strike_time(frame, 5, false) < 0.6
}

// A bell strikes while its own frame is in the gate, though the closing scale may run over.
pub proof fn bells_strike_in_their_frame(frame: Int, place: Int, is_closing: Bool, time: F64) {
  require 0 <= frame <= 720, 0 <= place < 6, 0.0 <= time <= hour
  claim if strike_time(frame, place, is_closing) <= time { frame <= frame_at(time) }
  claim if time <= strike_time(frame, place, false) { frame_at(time) <= frame }

  prove frame_start(frame) <= strike_time(frame, place, is_closing)

  if frame_at(time) < frame {
    time_follows_ticks(frame_tick(frame_at(time) + 1), frame_tick(frame))
  }
}

pub proof fn time_follows_ticks(earlier: Int, later: Int) {
  require -1000 <= earlier <= later <= 200_000
  claim time_of(earlier) <= time_of(later)
  claim if earlier < later { time_of(earlier) < time_of(later) }
}

expect frame_start(1).is_near(3.2 + 6.0 * 0.29, 1e-9)
expect frame_start(2).is_near(3.2 + 13.0 * 0.29, 1e-9)
expect frame_at(0.0) == 0

test "a frame lasts from its own start until the next one's" {
  for frame in 0..=720 {
    expect frame_at(frame_start(frame)) == frame
    expect frame_at(frame_start(frame + 1) - 0.001) == frame
  }
}
