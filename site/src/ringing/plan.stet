// What the conductor is doing now, which follows from his plot and from what the house has asked.
//
// plot.stet lays his story, errand.stet finds a way to a request, and appeal.stet scores the doors.
import ./atlas
import ./order { Order }
import ./plot { Plot }

pub data Plan { plot: Plot, duty: Duty = :free }

// The last thing that he has undertaken. Each `way` ends with a request.
pub type Duty =
  // Nobody has asked anything of him.
  | free
  // He sets out at once.
  | errand(way: List<Order>)
  // He keeps the request for the ending, so its way only begins at the mouth.
  | kept_errand(way: List<Order>)
  // He has been called home, and has given up the story. The way is empty if he owes no request.
  | called(way: List<Order>)

// Where he's making for.
pub type Pursuit =
  // He follows his plot, up to the mouth of the passage.
  | story(mouth: Order)
  // He goes through these orders, to a request.
  | errand(way: List<Order>)
  // He goes home, but wants a narrow escape first.
  | last_act
  // He goes home as quickly as he can.
  | homeward

pub fn Plan.pursuit(self, frames: [Order]) -> Pursuit {
  claim if result is :errand(way) { way.size >= 1 }

  plotted: Pursuit = @plot.mouth_ahead(frames).map(mouth => Pursuit.story(mouth)) else :last_act
  match (@duty, plotted) {
    (:free, _) | (:kept_errand(_), :story(_)) => plotted
    (:errand(way) | :kept_errand(way), _) => errand_left(way, frames) else plotted
    (:called(way), _) => errand_left(way, frames) else :homeward
  }
}

// It's none once the errand has been run.
fn errand_left(way: [Order], frames: [Order]) -> Pursuit? {
  left = way.filter(order => not frames.has(order))
  if left.is_empty() { none } else { :errand(left) }
}

pub fn Plan.is_keeping(self, order: Order) -> Bool {
  @duty is :kept_errand(way) and way.last() == order
}

// The way from the end of `frames` to the request, if he still owes one.
pub fn Plan.way_to_request(self, frames: [Order]) -> List<Order> {
  match (@duty, @pursuit(frames)) {
    (_, :errand(way)) => way
    (:kept_errand(way), :story(mouth)) => {
      here = frames.last() else return []
      approach = atlas.route(here, [mouth], frames + @plot.passage) else return []
      approach + way.filter(order => not frames.has(order) and not approach.has(order))
    }
    else => []
  }
}
