import test_tabs { css, wait }
import ./audience { Silence, orders_on, start_film, text_of }
import ./sound/speaker { Speaker }

with test_tabs, Speaker = Silence {}

// Every way of swapping neighbors, including not swapping any.
fn shuffles(digits: Str) -> List<Text> {
  if digits.size < 2 { return [digits] }
  shuffles(digits[1..]).map(rest => "{digits[..1]}{rest}")
    + shuffles(digits[2..]).map(rest => "{digits[1..2]}{digits[..1]}{rest}")
}

test "the ways out are counted truly, and the card gasps just when they fall to one" {
  set_time_limit(120s)
  tab = start_film()
  wait(3400ms)

  var rung = List<Text>(), ways_before = 12, gasps = 0
  loop {
    order = orders_on(tab, ".in_gate")[0]
    if rung.has(order) { break }
    rung.push(order)

    ways = shuffles(order).count(next => next != order and (next == "123456" or not rung.has(next)))
    expect text_of(tab, "#ways-out") == "{ways}"
    expect tab.count(css(".door.open")) == ways and tab.count(css(".door")) == 12
    expect text_of(tab, "#unrung") == "{720 - rung.size}"

    is_gasping = tab.is_visible("“Only one way out!”")
    expect is_gasping == (ways == 1 and ways_before > 1)
    if is_gasping { gasps += 1 }
    if ways == 1 { expect tab.count(css(".ringer .aghast")) == 6 }
    ways_before = ways
    wait(1885ms)
  }

  expect gasps >= 1
  expect text_of(tab, "#ways-out") == "Home" and text_of(tab, "#unrung") == "{720 - rung.size}"
}
