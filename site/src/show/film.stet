// The film is the conductor's work, laid out in time. The picture and the sound are both read from
// it, so they can't disagree.
import ../ringing/conductor { Conductor, DeadEnd, Scene, hasty_takes }
import ../ringing/detour
import ../ringing/order { Bell, Order, home }
import ../ringing/takes { frames_per_take }
import ./request { Acceptance, Answer, CallAnswer, Request, Timing }
import ./tempo { frame_start, frame_tick, ticks_per_beat, time_follows_ticks, time_of }

// How many ticks it takes to splice a good take on, and the most that a doomed one is dwelt on.
const splice_ticks = 3 * ticks_per_beat / 2
const longest_gloat = 9 * ticks_per_beat

// How long the ringers celebrate after the last bell.
const curtain_time = 5.5

// A take as it's shown. One order is tried on each beat from its start, and the first of them would
// be frame `first`. It has a villain unless it's kept.
pub data Shot {
  key number: Int,
  first: Int,
  orders: List<Order>,
  villain: Int?,
  // These orders weren't tried, but come from the way home that was held in reserve.
  is_reserve: Bool = false,
  start_tick: Int,
  end_tick: Int,
}

pub fn Shot.start(self) -> F64 { time_of(@start_tick) }

pub fn Shot.end(self) -> F64 { time_of(@end_tick) }

// The moment when its last order has been tried, and its fate is known.
pub fn Shot.verdict(self) -> F64 { time_of(@start_tick + ticks_per_beat * @orders.size) }

// The moment when a doomed take has been cut off, and catches fire.
pub fn Shot.ignition(self) -> F64 { @verdict() + 0.35 * (@end() - @verdict()) }

// A shot lies within its scene. After its verdict it has a beat to be spliced on, or two to burn.
spec fn plays_out(shot: Shot) -> Bool {
  beats = shot.orders.size + if shot.villain is none { 1 } else { 2 }
  1 <= shot.first <= 720
    and scene_start(shot.first) <= shot.start_tick
    and shot.start_tick + ticks_per_beat * beats <= shot.end_tick
    and shot.end_tick <= scene_end(shot.first)
}

// A good shot has the frames that are rung, and a doomed one ends with a frame that has been heard.
spec fn is_truthful(shot: Shot, frames: [Order]) -> Bool {
  1 <= shot.first < frames.size and shot.orders.size >= 1 and match shot.villain {
    some(villain) => 0 <= villain < shot.first <= 720
      and frames[villain] == shot.orders[shot.orders.size - 1]
      and frame_tick(villain + 1) <= shot.start_tick
    none => shot.first + shot.orders.size <= frames.size
      and every at, order in shot.orders { frames[shot.first + at] == order }
  }
}

// How many frames are on the strip once a shot is over.
spec fn frames_after(shot: Shot) -> Int {
  shot.first + if shot.villain is none { shot.orders.size } else { 0 }
}

pub type Film {
  conductor: Conductor,
  pub readonly shots: List<Shot>,
  // The requests that have been accepted, in turn.
  pub readonly requests: List<Request> = [],
  // When "That's all!" was called, if it has been.
  pub readonly call: Timing? = none,
}
  claim every request in @requests {
    request.order != home
      and (@conductor.touch.settled().has(request.order)
        or @conductor.touch.promised.has(request.order))
  }
  claim every shot in @shots { plays_out(shot) }
  claim every shot in @shots { is_truthful(shot, @conductor.touch.settled()) }
  // The shots come one at a time, and each goes on from the one before, up to the newest frame.
  claim @shots.is_empty() or @shots[0].first == 1
  claim every at in 1..@shots.size {
    @shots[at - 1].end_tick <= @shots[at].start_tick
      and frames_after(@shots[at - 1]) == @shots[at].first
  }
  claim match @shots.last() {
    some(shot) => shot.villain is none
      and frames_after(shot) == @conductor.touch.settled_count
      and (shot.orders.size == frames_per_take or @conductor.touch.is_home())
    none => @conductor.touch.settled_count == 1
  }

pub fn Film.new(seed: Int, planned_length: Int) -> Film {
  Film { conductor: Conductor(seed, planned_length), shots: [] }
}

// The orders that have been composed so far.
pub fn Film.frames(self) -> [Order] { @conductor.touch.settled() }

// Composes each scene that is due to be shown by `time`, and no more. A scene is shown while the
// frames of the one before are being rung.
pub fn Film.compose_until(edit self, time: F64) {
  // The bells never run out of frames, and none is changed once it's there.
  claim @closing_frame() is not none or not (frame_start(@frames().size) <= time)
  claim @frames().size >= old @frames().size
  claim every at in 0..old @frames().size { @frames()[at] == old @frames()[at] }
  claim @requests == old @requests and @call == old @call

  // Nor can the search hang or crash.
  claim terminates
  claim never panics

  while @is_scene_due(time) {
    decreases 721 - @frames().size
    invariant @frames().size >= old @frames().size
    invariant every at in 0..old @frames().size { @frames()[at] == old @frames()[at] }

    @add_scene()
  }
}

pub fn Film.add_scene(edit self) {
  proved require not @conductor.touch.is_home()
  claim old @frames().size < @frames().size <= 721

  // The conductor composes one scene, and all its takes go in the film after those that are there.
  claim old @shots.size < @shots.size and @shots[..old @shots.size] == old @shots
  claim Conductor.compose_scene.calls.size == 1
  claim last Conductor.compose_scene returned scene
    and shows_every_take(@shots[old @shots.size..], scene)

  first = @frames().size
  scene = @conductor.compose_scene()
  @shots.append(lay_out(@shots.size + 1, first, scene, @conductor.touch.settled()[first..]))
}

// The conductor's answer to a request that's made while frame `ringing` is in the gate.
pub fn Film.ask(edit self, order: Order, ringing: Size) -> Answer {
  require ringing < @frames().size

  // He gives the first answer that fits, and his reason is true.
  spec frames = old @frames()
  spec rung = frames[..ringing + 1]
  spec is_free = order != home and every request in old @requests { rung.has(request.order) }
  spec is_open = not rung.has(order) and any request in old @requests { request.order == order }
  claim (result == :called_home) == (old @call is not none)
  claim match result {
    :called_home => true
    :plain_scale => order == home
    :another_is_open(other) => order != home
      and not rung.has(other)
      and any request in old @requests { request.order == other }
    :already_rung(frame) => is_free and 0 <= frame <= ringing and frames[frame] == order
    :too_late => is_free and not frames.has(order) and frames.size > 1 and frames.last() == home
    :walled_off => is_free
      and not frames.has(order)
      and old @closing_frame() is none
      and detour.is_out_of_reach(frames, order)
    :accepted(:already_composed(frame)) =>
      is_free and ringing < frame < frames.size and frames[frame] == order
    :accepted(_) => is_free and not frames.has(order) and old @closing_frame() is none
    :accepted_again(:already_composed(frame)) =>
      is_open and ringing < frame < frames.size and frames[frame] == order
    :accepted_again(_) => is_open
  }

  // Nobody who has been told yes is then told no.
  claim if is_open and old @call is none { result is :accepted_again(_) }

  // A refusal changes nothing, nor does asking again, and no answer changes what has been composed.
  claim if result is :accepted(_) {
    @requests
      == old @requests
        + [Request { order, timing: Timing { asked_at: ringing, last: frames.size - 1 } }]
  } else {
    identical(self, old self)
  }

  claim @frames() == frames and @shots == old @shots and @call == old @call
  claim result is :accepted(:on_his_way | :for_the_ending) or identical(@conductor, old @conductor)

  if @call is not none { return :called_home }
  if order == home { return :plain_scale }

  open = @open_requests(ringing)
  if open.first() is some(first) {
    repeated =
      open.first_where(request => request.order == order) else return :another_is_open(first.order)
    return :accepted_again(@acceptance(repeated))
  }

  if @frames().find(order) is some(frame) {
    if frame <= ringing { return :already_rung(frame) }
  } else if @conductor.touch.is_home() {
    return :too_late
  } else if not @conductor.take_request(order) {
    return :walled_off
  }

  request = Request { order, timing: Timing { asked_at: ringing, last: @frames().size - 1 } }
  @requests.push(request)
  :accepted(@acceptance(request))
}

// What he said when he accepted a request.
fn Film.acceptance(self, request: Request) -> Acceptance {
  if @frames().find(request.order) is some(frame) and frame <= request.timing.last {
    return :already_composed(frame)
  }

  if @conductor.is_keeping(request.order) { :for_the_ending } else { :on_his_way }
}

// The conductor's answer to "That's all!", called while frame `ringing` is in the gate. He has none
// if he has been called already.
pub fn Film.call_home(edit self, ringing: Size) -> CallAnswer? {
  require ringing < @frames().size

  // Only the first call counts, and only if there's still something to compose.
  spec frames = old @frames()
  claim match result {
    none => old @call is not none
    some(:home_is_composed(frame)) => old @call is none and frame > 0 and frames.get(frame) == home
    some(:homeward(_)) => old @call is none and not frames[1..].has(home)
  }

  claim if result is some(:homeward(_)) {
    @call == Timing { asked_at: ringing, last: frames.size - 1 }
  } else {
    identical(self, old self)
  }

  // No call changes what has been composed, or takes back a request.
  claim @frames() == frames and @shots == old @shots and @requests == old @requests

  if @call is not none { return none }
  if @closing_frame() is some(frame) { return :home_is_composed(frame) }
  @conductor.head_home()
  @call = Timing { asked_at: ringing, last: @frames().size - 1 }
  @answer_to_call()
}

// What he said when he was called home, if he has been.
pub fn Film.answer_to_call(self) -> CallAnswer? {
  call = try @call
  :homeward(@open_request(call.asked_at))
}

// The requests that frame `ringing` hasn't reached. There's only more than one if a device's lag
// has made it replay a request early.
fn Film.open_requests(self, ringing: Size) -> List<Request> {
  rung = @frames()[..ringing + 1]
  @requests.filter(request => not rung.has(request.order))
}

// The order that comes first, of any that are open.
pub fn Film.open_request(self, ringing: Size) -> Order? { @open_requests(ringing).first()?.order }

pub fn Film.is_requested(self, frame: Int) -> Bool {
  @requests.any(request => request.order == @frames()[frame])
}

// Nobody is told yes and then let down: once the film is home, each request has an earlier frame.
pub proof fn requests_are_rung(film: Film) {
  claim if film.closing_frame() is some(closing) {
    every request in film.requests {
      any frame in 1..closing { film.frames()[frame] == request.order }
    }
  }
}

pub fn Film.is_scene_due(self, time: F64) -> Bool {
  not @conductor.touch.is_home() and time_of(scene_start(@frames().size)) <= time
}

// The first scene is shot during the lead-in, so that the opening scale is heard by itself.
fn scene_start(first: Int) -> Int {
  if first > frames_per_take { frame_tick(first - frames_per_take) } else { -11 * ticks_per_beat }
}

fn scene_end(first: Int) -> Int {
  if first > frames_per_take { frame_tick(first) } else { 0 }
}

// Each of a scene's takes has a shot, in the order that they were tried.
spec fn shows_every_take(shots: [Shot], scene: Scene) -> Bool {
  last = scene.dead_ends.size
  shots.size == last + 1
    and shots[last].villain is none
    and shots[last].is_reserve == (scene.kept is none)
    and (scene.kept is none or scene.kept == shots[last].orders)
    and every at, dead_end in scene.dead_ends {
      shots[at].orders == dead_end.orders and shots[at].villain == dead_end.villain
    }
}

// Fits all of a scene's takes into its time, so that the good one arrives just as it's needed.
fn lay_out(number: Int, first: Int, scene: Scene, kept: [Order]) -> List<Shot> {
  proved require 1 <= first <= 720 and 1 <= kept.size <= frames_per_take
  proved require if scene.kept is some(orders) { orders == kept }
  proved require scene.dead_ends.size <= if first > frames_per_take { hasty_takes } else { 0 }
  proved require every dead_end in scene.dead_ends { 1 <= dead_end.orders.size <= frames_per_take }

  claim shows_every_take(result, scene) and result[result.size - 1].orders == kept
  claim every at, shot in result { shot.number == number + at and shot.first == first }
  claim every at in 1..result.size { result[at - 1].end_tick <= result[at].start_tick }
  claim every shot in result { plays_out(shot) }

  dead_ends = scene.dead_ends
  kept_start = scene_end(first) - splice_ticks - ticks_per_beat * kept.size
  trying = ticks_per_beat * dead_ends.sum(dead_end => dead_end.orders.size)
  spare = kept_start - scene_start(first) - trying
  gloat = min(spare / max(dead_ends.size, 1), longest_gloat)

  var shots = List<Shot>()
  var start_tick = kept_start - trying - gloat * dead_ends.size
  for at, DeadEnd { orders, villain } in dead_ends {
    end_tick = start_tick + ticks_per_beat * orders.size + gloat
    shots.push(Shot { number: number + at, first, orders, villain, start_tick, end_tick })
    start_tick = end_tick
  }

  shots.push(Shot {
    number: number + dead_ends.size,
    first,
    orders: kept,
    villain: none,
    is_reserve: scene.kept is none,
    start_tick,
    end_tick: scene_end(first),
  })

  shots
}

// The frame that's in the gate, being rung.
pub fn Film.frame_at(self, time: F64) -> Int { min(tempo.frame_at(time), @frames().size - 1) }

// How many frames are on the strip, which leaves out a good take until it has been spliced on.
pub fn Film.spliced_count(self, time: F64) -> Int {
  // Each frame is on the strip by the time that it's due.
  claim 1 <= result <= @frames().size
  claim result == @frames().size or not (frame_start(result) <= time)

  spliced = @shots.find_last_where(shot => shot.villain is none and shot.end() <= time)
  proof unspliced_frames_are_not_due(self, (spliced else -1) + 1, time)
  shot = @shots[spliced else return 1]
  shot.first + shot.orders.size
}

// The take that's on the conductor's bench.
pub fn Film.shot_at(self, time: F64) -> Shot? {
  // No take is hidden by another.
  claim every shot in @shots { (result == shot) == (shot.start() <= time < shot.end()) }

  prove every later in 0..@shots.size {
    every earlier in 0..later { @shots[earlier].end() <= @shots[later].start() }
  } by {
    shots_never_overlap(self, earlier, later)
  }

  @shots.last_where(shot => shot.start() <= time < shot.end())
}

pub fn Film.burned_count(self, time: F64) -> Int {
  @shots.count(shot => shot.villain is not none and shot.verdict() <= time)
}

// A villain lingers after his take has burned, but is gone before another could appear.
pub fn Film.villain_exit(self, shot: Shot) -> F64 {
  next = @shots.first_where(later => later.number > shot.number) else return shot.end()
  min(shot.end() + 0.8, next.verdict())
}

// The frame of the closing scale, once that has been composed.
pub fn Film.closing_frame(self) -> Int? {
  if @conductor.touch.is_home() { @frames().size - 1 } else { none }
}

pub fn Film.strike_time(self, frame: Int, bell: Bell) -> F64 {
  tempo.strike_time(frame, @frames()[frame].place_of(bell), @closing_frame() == frame)
}

// When the last bell of all strikes.
pub fn Film.last_strike(self) -> F64? { @strike_time(try @closing_frame(), 6) }

pub fn Film.is_over(self, time: F64) -> Bool {
  @last_strike() is some(last) and time >= last + curtain_time
}

// Each take is judged and done with before its first frame is due. If it has a villain, the last
// bell of that frame struck before the take began, so it really "was already rung".
pub proof fn takes_are_timely(film: Film, at: Int) {
  require 0 <= at < film.shots.size

  spec shot = film.shots[at]
  claim 0.0 < shot.start() < shot.verdict() < shot.end() <= frame_start(shot.first)
  claim if shot.villain is some(frame) { tempo.strike_time(frame, 5, false) < shot.start() }

  // The film's own claims say all this in ticks.
  spec verdict_tick = shot.start_tick + ticks_per_beat * shot.orders.size
  prove scene_start(1) <= shot.start_tick < verdict_tick < shot.end_tick <= frame_tick(shot.first)
  time_follows_ticks(shot.start_tick, verdict_tick)
  time_follows_ticks(verdict_tick, shot.end_tick)
  time_follows_ticks(shot.end_tick, frame_tick(shot.first))
}

proof fn shots_never_overlap(film: Film, earlier: Int, later: Int) {
  require 0 <= earlier < later < film.shots.size
  claim film.shots[earlier].end() <= film.shots[later].start()

  time_follows_ticks(film.shots[earlier].end_tick, film.shots[later].start_tick)
}

// If no good take from shot `from` onward is over, the frame that it's trying for isn't due yet.
proof fn unspliced_frames_are_not_due(film: Film, from: Int, time: F64) {
  require 0 <= from <= film.shots.size
  require every at in from..film.shots.size {
    not (film.shots[at].villain is none and film.shots[at].end() <= time)
  }

  decreases film.shots.size - from
  claim from == film.shots.size or not (frame_start(film.shots[from].first) <= time)

  if from < film.shots.size {
    takes_are_timely(film, from)
    unspliced_frames_are_not_due(film, from + 1, time)
  }
}
