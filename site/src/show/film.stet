// The film is the conductor's work, laid out in time. The picture and the sound are both read from
// it, so they can't disagree.
import ../ringing/conductor { Conductor, DeadEnd, Scene }
import ../ringing/order { Bell, Order }
import ../ringing/takes { frames_per_take }
import ./tempo { frame_tick, ticks_per_beat, time_of }

// How many ticks it takes to splice a good take on, and the most that a doomed one is dwelt on.
const splice_ticks = 3 * ticks_per_beat / 2
const longest_gloat = 9 * ticks_per_beat

// How long the ringers celebrate after the last bell.
const curtain_time = 5.5

// A take as it's shown. One order is tried on each beat from its start, and the first of them would
// be frame `first`. It has a villain unless it's kept.
pub data Shot {
  key number: Int,
  first: Int,
  orders: List<Order>,
  villain: Int?,
  // These orders weren't tried, but come from the way home that was held in reserve.
  is_reserve: Bool = false,
  start_tick: Int,
  end_tick: Int,
}

pub fn Shot.start(self) -> F64 { time_of(@start_tick) }

pub fn Shot.end(self) -> F64 { time_of(@end_tick) }

// The moment when its last order has been tried, and its fate is known.
pub fn Shot.verdict(self) -> F64 { time_of(@start_tick + ticks_per_beat * @orders.size) }

// The moment when a doomed take has been cut off, and catches fire.
pub fn Shot.ignition(self) -> F64 { @verdict() + 0.35 * (@end() - @verdict()) }

pub type Film { conductor: Conductor, pub readonly shots: List<Shot> }

pub fn Film.new(seed: Int, planned_length: Int) -> Film {
  Film { conductor: Conductor(seed, planned_length), shots: [] }
}

// The orders that have been composed so far.
pub fn Film.frames(self) -> [Order] { @conductor.touch.settled() }

// Composes each scene that is due to be shown by `time`, and no more. A scene is shown while the
// frames of the one before are being rung.
pub fn Film.compose_until(edit self, time: F64) {
  while @is_scene_due(time) {
    first = @frames().size
    scene = @conductor.compose_scene()
    @shots.append(lay_out(@shots.size + 1, first, scene, @frames()[first..]))
  }
}

pub fn Film.is_scene_due(self, time: F64) -> Bool {
  not @conductor.touch.is_home() and time_of(scene_start(@frames().size)) <= time
}

// The first scene is shot during the lead-in, so that the opening scale is heard by itself.
fn scene_start(first: Int) -> Int {
  if first > frames_per_take { frame_tick(first - frames_per_take) } else { -11 * ticks_per_beat }
}

fn scene_end(first: Int) -> Int {
  if first > frames_per_take { frame_tick(first) } else { 0 }
}

// Fits all of a scene's takes into its time, so that the good one arrives just as it's needed.
fn lay_out(number: Int, first: Int, scene: Scene, kept: [Order]) -> List<Shot> {
  dead_ends = scene.dead_ends
  kept_start = scene_end(first) - splice_ticks - ticks_per_beat * kept.size
  trying = ticks_per_beat * dead_ends.sum(dead_end => dead_end.orders.size)
  spare = kept_start - scene_start(first) - trying
  gloat = min(spare / max(dead_ends.size, 1), longest_gloat)

  var shots = List<Shot>()
  var start_tick = kept_start - trying - gloat * dead_ends.size
  for at, DeadEnd { orders, villain } in dead_ends {
    end_tick = start_tick + ticks_per_beat * orders.size + gloat
    shots.push(Shot { number: number + at, first, orders, villain, start_tick, end_tick })
    start_tick = end_tick
  }

  shots.push(Shot {
    number: number + dead_ends.size,
    first,
    orders: kept,
    villain: none,
    is_reserve: scene.kept is none,
    start_tick,
    end_tick: scene_end(first),
  })

  shots
}

// The frame that's in the gate, being rung.
pub fn Film.frame_at(self, time: F64) -> Int { min(tempo.frame_at(time), @frames().size - 1) }

// How many frames are on the strip, which leaves out a good take until it has been spliced on.
pub fn Film.spliced_count(self, time: F64) -> Int {
  shot = @shots.last_where(shot => shot.villain is none and shot.end() <= time) else return 1
  shot.first + shot.orders.size
}

pub fn Film.burned_count(self, time: F64) -> Int {
  @shots.count(shot => shot.villain is not none and shot.verdict() <= time)
}

// A villain lingers after his take has burned, but is gone before another could appear.
pub fn Film.villain_exit(self, shot: Shot) -> F64 {
  next = @shots.first_where(later => later.number > shot.number) else return shot.end()
  min(shot.end() + 0.8, next.verdict())
}

// The frame of the closing scale, once that has been composed.
pub fn Film.closing_frame(self) -> Int? {
  if @conductor.touch.is_home() { @frames().size - 1 } else { none }
}

pub fn Film.strike_time(self, frame: Int, bell: Bell) -> F64 {
  tempo.strike_time(frame, @frames()[frame].place_of(bell), @closing_frame() == frame)
}

// When the last bell of all strikes.
pub fn Film.last_strike(self) -> F64? { @strike_time(try @closing_frame(), 6) }

pub fn Film.is_over(self, time: F64) -> Bool {
  @last_strike() is some(last) and time >= last + curtain_time
}
