// A take is one try at the next few orders. It's either kept, or it runs into an old order.
import ./order { Door, Order, home, is_change }

pub const frames_per_take = 4

// `villain` is the position in the piece of the order that the take ended by repeating.
pub data Take { orders: List<Order>, villain: Int? }

// Goes on from the settled orders, through the doors that `choose` picks. It's given the whole film
// so far, with this take's orders on the end.
pub fn shoot(settled: [Order], choose: fn([Order]) -> Door) -> Take {
  require settled.size >= 1
  spec reel = settled + result.orders
  spec last = reel.size - 1
  claim 1 <= result.orders.size <= frames_per_take
  claim every at in settled.size..reel.size { is_change(reel[at - 1], reel[at]) }

  // A villain really is an earlier frame with the same order, and coming home is no crime.
  claim if result.villain is some(at) {
    0 <= at < last and reel[at] == reel[last] and reel[at] != home
  }

  // No repeat goes unnoticed.
  claim every later in settled.size..reel.size {
    every earlier in 0..later {
      if reel[earlier] == reel[later] {
        later == last and (reel[last] == home or result.villain is not none)
      }
    }
  }

  var film: List<Order> = copy settled
  var villain: Int? = none
  for _ in 0..frames_per_take {
    next = film[film.size - 1].through(choose(film))
    if next != home { villain = film.find(next) }
    film.push(next)
    if next == home or villain is not none { break }
  }

  Take { orders: film[settled.size..], villain }
}
