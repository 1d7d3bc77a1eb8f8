import test_tabs { becomes_true, css, open_tab, wait }
import ./audience { Silence, orders_on, start_film, text_of, wait_for_frame }
import ./show/film { Film }
import ./sound/speaker { Speaker }

with test_tabs, Speaker = Silence {}

// Every way of swapping neighbors, including not swapping any.
fn shuffles(digits: Str) -> List<Text> {
  if digits.size < 2 { return [digits] }
  shuffles(digits[1..]).map(rest => "{digits[..1]}{rest}")
    + shuffles(digits[2..]).map(rest => "{digits[1..2]}{digits[..1]}{rest}")
}

test "the ways out are counted truly, and the card gasps just when they fall to one" {
  set_time_limit(120s)
  tab = start_film()
  wait(3400ms)

  var rung = List<Text>(), ways_before = 12, gasps = 0
  loop {
    order = orders_on(tab, ".in_gate")[0]
    if rung.has(order) { break }
    rung.push(order)

    ways = shuffles(order).count(next => next != order and (next == "123456" or not rung.has(next)))
    expect text_of(tab, "#ways-out") == "{ways}"
    expect tab.count(css(".door.open")) == ways and tab.count(css(".door")) == 12
    expect text_of(tab, "#unrung") == "{720 - rung.size}"

    is_gasping = tab.is_visible("“Only one way out!”")
    expect is_gasping == (ways == 1 and ways_before > 1)
    if is_gasping { gasps += 1 }
    if ways == 1 { expect tab.count(css(".ringer .aghast")) == 6 }
    ways_before = ways
    wait(1885ms)
  }

  expect gasps >= 1
  expect text_of(tab, "#ways-out") == "Home" and text_of(tab, "#unrung") == "{720 - rung.size}"
}

const call = "That's all!"

test "a call keeps what's composed, and brings the bells home to the full rescue" {
  set_time_limit(120s)
  var uncalled = Film(77, 60)
  uncalled.compose_until(60.0)
  tab = start_film("/?print=77")
  wait_for_frame(tab, 10)
  expect tab.count(css(".sign")) == 0
  tab.click(call)
  expect text_of(tab, "#answer") == "“That's all!” He is taking the shortest way home."
  for frame in 10..=16 {
    wait_for_frame(tab, frame)
    expect text_of(tab, ".sign") == "Homeward!"
    expect orders_on(tab, ".in_gate") == [uncalled.frames()[frame].digits()]
  }

  expect orders_on(tab, ".in_gate") == ["125463"]
  wait_for_frame(tab, 18)
  expect text_of(tab, ".sign") == "Homeward!"
  wait_for_frame(tab, 19)
  expect tab.count(css(".sign")) == 0
  expect orders_on(tab, ".in_gate") == ["123456"] and tab.count(css(".dawn")) == 1
  expect becomes_true(10s, () => tab.is_visible("“Saved!”"))
  wait(5s)
  expect text_of(tab, ".playbill p").starts_with("Home in 19 changes,")
  expect tab.is_visible("Called home at frame 10")
  expect text_of(tab, "#answer") == "“That's all!” He took the shortest way home."
}

test "he answers a call during a pause" {
  set_time_limit(120s)
  tab = start_film("/?print=77")
  wait_for_frame(tab, 30)
  tab.click("Pause")
  tab.click(call)
  wait(10s)
  expect text_of(tab, "#answer") == "“That's all!” He is taking the shortest way home."
  expect text_of(tab, "#changes") == "30" and text_of(tab, ".sign") == "Homeward!"

  tab.click("Play")
  wait_for_frame(tab, 36)
  expect orders_on(tab, ".in_gate") == ["213465"]
  wait(15s)
  expect text_of(tab, ".playbill p").starts_with("Home in 37 changes,")
  expect tab.is_visible("Called home at frame 30")
}

test "a long film that's called gets home by the shortest way through unused orders" {
  set_time_limit(120s)
  (length, digits, closing) = each(("feature", "231645", 117), ("epic", "125634", 111))
  tab = start_film("/?print=1&length={length}")
  tab.set_frame_rate(1)
  wait_for_frame(tab, 102)
  tab.click(call)
  wait_for_frame(tab, 108)
  expect orders_on(tab, ".in_gate") == [digits]
  wait(30s)
  expect text_of(tab, ".playbill p").starts_with("Home in {closing} changes,")
  expect tab.is_visible("Called home at frame 102")
}

test "once home is composed, he names its frame and nothing else changes" {
  set_time_limit(120s)
  tab = start_film("/?print=77")
  wait_for_frame(tab, 54)
  tab.click(call)
  expect text_of(tab, "#answer") == "No need to hurry: home is already frame 60."
  expect tab.count(css(".sign")) == 0
  wait(30s)
  expect tab.texts(css(".playbill p")) == ["Home in 60 changes, with 18 takes burned."]
}

test "a film is called once, then takes no requests, and the next starts uncalled" {
  set_time_limit(120s)
  tab = open_tab("/?print=77")
  tab.set_frame_rate(4)
  expect tab.is_disabled(call)
  tab.click("Roll the film")
  wait_for_frame(tab, 10)
  tab.click(call)
  wait_for_frame(tab, 11)
  tab.click("Queens")
  expect text_of(tab, "#answer")
    == "Refused: “That's all!” has been called, so he takes no more requests."

  wait_for_frame(tab, 14)
  before = text_of(tab, "#answer, .action, .foreground, .desk")
  tab.click(call)
  expect text_of(tab, "#answer, .action, .foreground, .desk") == before
  wait(20s)
  expect text_of(tab, ".playbill p").starts_with("Home in 19 changes,")
  expect tab.is_visible("Called home at frame 10") and tab.is_disabled(call)

  tab.click("Roll another")
  wait_for_frame(tab, 2)
  expect tab.count(css(".sign")) == 0
  tab.click(call)
  expect text_of(tab, "#answer") == "“That's all!” He is taking the shortest way home."
  wait(40s)
  expect tab.is_visible("Called home at frame 2")
}

test "a request that's open at the call is rung on the way home" {
  set_time_limit(120s)
  tab = start_film("/?print=77")
  wait_for_frame(tab, 10)
  tab.click("Back Rounds")
  tab.click(call)
  expect text_of(tab, "#answer")
    == "“That's all!” He is taking the shortest way home through Back Rounds."
  wait(50s)
  expect text_of(tab, ".playbill p").starts_with("Home in 28 changes,")
  expect tab.texts(css(".playbill li")) == ["Back Rounds at frame 22"]
}

test "on any screen the call is beside the other buttons" {
  set_time_limit(120s)
  (width, height) = each((320, 664), (390, 800), (1280, 720), (1280, 800))
  tab = open_tab("/?print=77")
  tab.resize(width, height)
  tab.click("Roll the film")
  expect not tab.overflows_horizontally(css("html, .desk"))
  expect tab.bounding_box(call).y == tab.bounding_box("Pause").y
}
