// A take is one try at the next few orders. It's either kept, or it runs into an old order.
import ./order { Door, Order, home, is_change }

pub const frames_per_take = 4

// `villain` is the position in the piece of the order that the take ended by repeating.
pub data Take { orders: List<Order>, villain: Int? }

pub spec fn is_fairly_judged(shot: Take, settled: [Order]) -> Bool {
  reel = settled + shot.orders
  last = reel.size - 1
  settled.size >= 1
    and 1 <= shot.orders.size <= frames_per_take
    and (every at in settled.size..reel.size { is_change(reel[at - 1], reel[at]) })
    // A villain really is an earlier frame with the same order, and coming home is no crime.
    and match shot.villain {
      some(at) => 0 <= at < last and reel[at] == reel[last] and reel[at] != home
      none => shot.orders.size == frames_per_take or reel[last] == home
    }
    // No repeat goes unnoticed.
    and every later in settled.size..reel.size {
      every earlier in 0..later {
        reel[earlier] != reel[later]
          or (later == last and (reel[last] == home or shot.villain is not none))
      }
    }
}

// Goes on from the settled orders, through the doors that `choose` picks. It's given all the frames
// so far, with this take's orders on the end. The take is given up if it has no door to pick.
pub fn shoot(settled: [Order], choose: fn([Order]) -> Door?) -> Take? {
  require settled.size >= 1
  claim if result is some(shot) { is_fairly_judged(shot, settled) }

  var frames: List<Order> = copy settled
  var villain: Int? = none
  for _ in 0..frames_per_take {
    next = frames[frames.size - 1].through(try choose(frames))
    if next != home { villain = frames.find(next) }
    frames.push(next)
    if next == home or villain is not none { break }
  }

  Take { orders: frames[settled.size..], villain }
}
