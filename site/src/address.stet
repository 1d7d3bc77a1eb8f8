// The page's address names the film, so that it can be seen again or sent to a friend. A full one
// is "?print=77&length=short&requests=654321.10.16&call=14.20".
import router
import ./catalog { Length, Print }
import ./ringing/order { Order }
import ./show/replay { Replay }
import ./show/request { Request, Timing }

pub fn read_print() -> Print? { Print.of(try router.query("print")?.to_int()) }

pub fn read_length() -> Length? { Length.from_name(try router.query("length")) }

// Requests and a call mean nothing without the print that they were made of.
pub fn read_replay() -> Replay {
  if read_print() is none { return Replay([]) }
  Replay(read_record(router.query("requests") else ""), read_timing(router.query("call") else ""))
}

pub fn write(print: Print, length: Length, recorded: Replay) {
  var address: Href = "?print={print}&length={length.name}"
  if not recorded.waiting.is_empty() { address = "{address}&requests={record(recorded.waiting)}" }
  if recorded.call is some(call) { address = "{address}&call={record_timing(call)}" }
  router.replace(address)
}

// Such as "654321.10.16-135246.30.36".
pub fn record(requests: [Request]) -> Text {
  requests.map(request => "{request.order.digits()}.{record_timing(request.timing)}").join("-")
}

// A garbled request is left out.
pub fn read_record(text: Str) -> List<Request> { text.split('-').list().filter_map(read_request) }

fn read_request(text: Str) -> Request? {
  (digits, timing) = text.cut('.')
  Request { order: try Order.parse(digits), timing: try read_timing(try timing) }
}

// Such as "10.16".
pub fn record_timing(timing: Timing) -> Text { "{timing.asked_at}.{timing.last}" }

pub fn read_timing(text: Str) -> Timing? {
  [ringing, composed] = text.split('.').list() else return none
  asked_at = try Size.of(try ringing.parse_digits(10))
  last = try Size.of(try composed.parse_digits(10))
  if asked_at <= last { Timing { asked_at, last } } else { none }
}
