// Making recorded requests and a recorded call again.
//
// How far ahead a film is composed depends on the device's lag, so each records that too. It's
// made again from just the same frames, even if that's a little sooner or later on the clock.
import ../ringing/conductor
import ./film { Film }
import ./request { Request, Timing }
import ./tempo { frame_start }

// The recorded requests and call that are still to be made.
pub type Replay { pub readonly waiting: List<Request>, pub readonly call: Timing? }

// They're sorted, so that one whose turn never comes can't hold up the others.
pub fn Replay.new(requests: [Request], call: Timing? = none) -> Replay {
  Replay { waiting: requests.sorted_by(request => request.timing.last), call }
}

// Whether there's a scene to compose by `horizon`, or a request or a call to make while `ringing`
// is in the gate.
pub fn Replay.is_due(self, film: Film, ringing: Int, horizon: F64) -> Bool {
  film.is_scene_due(horizon)
    or @due_request(film, ringing, horizon) is not none
    or @due_call(film, ringing, horizon) is not none
}

fn Replay.due_request(self, film: Film, ringing: Int, horizon: F64) -> Request? {
  request = try @waiting.first()
  is_due = if film.frames().size > request.timing.last {
    // It can't be put off past the next scene, which may depend on it.
    ringing >= request.timing.asked_at or film.is_scene_due(horizon)
  } else {
    // One that's already composed mustn't wait for more frames, or it could miss its card.
    ringing >= request.timing.asked_at and film.frames().has(request.order)
  }

  if is_due { request } else { none }
}

// The call waits for the requests that were made before it, since it would have them refused.
fn Replay.due_call(self, film: Film, ringing: Int, horizon: F64) -> Timing? {
  call = try @call
  is_next =
    film.frames().size > call.last and @waiting.all(request => request.timing.last > call.last)
  if is_next and (ringing >= call.asked_at or film.is_scene_due(horizon)) { call } else { none }
}

// Composes the film up to `horizon`, and makes each request and the call as their turns come.
pub fn Replay.run(edit self, edit film: Film, ringing: Int, horizon: F64) {
  require ringing < film.frames().size

  // Whatever was recorded, the bells never run out of frames, and none is changed once it's there.
  claim film.closing_frame() is not none or not (frame_start(film.frames().size) <= horizon)
  claim film.frames().size >= old film.frames().size
  claim every at in 0..old film.frames().size { film.frames()[at] == old film.frames()[at] }
  claim every request in old film.requests { film.requests.has(request) }

  // A call stands, and no recorded request is accepted after it.
  claim old film.call is none or (film.call == old film.call and film.requests == old film.requests)
  claim terminates
  claim never panics except [conductor.no_way_and_no_wall]

  while (not @waiting.is_empty() or @call is not none) and @is_due(film, ringing, horizon) {
    decreases @waiting.size + (if @call is none { 0 } else { 1 }) + 721 - film.frames().size
    invariant film.frames().size >= old film.frames().size
    invariant every at in 0..old film.frames().size { film.frames()[at] == old film.frames()[at] }

    if @due_call(film, ringing, horizon) is some(call) {
      @call = none

      // It has to come between two scenes.
      if film.frames().size - 1 == call.last { _ = film.call_home(call.asked_at) }
      continue
    }

    request = @due_request(film, ringing, horizon) else {
      film.add_scene()
      continue
    }

    _ = @waiting.remove(0)
    if is_possible(request, film) { _ = film.ask(request.order, request.timing.asked_at) }
  }

  film.compose_until(horizon)
}

// A request that makes him set out has to come between two scenes.
fn is_possible(request: Request, film: Film) -> Bool {
  match film.frames().find(request.order) {
    some(frame) => frame <= request.timing.last
    none => film.frames().size - 1 == request.timing.last
  }
}
