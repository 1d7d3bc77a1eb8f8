import test_tabs { css, open_tab, wait }
import ./audience { Silence, orders_on, sit_through, start_film, text_of }
import ./ringing/helpers { expect_true_piece }
import ./show/film { Film }
import ./show/films { rows_of, whole_film }
import ./sound/speaker { Speaker }

with test_tabs, Speaker = Silence {}

test "the frames that pass through the gate make a true piece, at a steady pace" {
  set_time_limit(120s)
  piece = rows_of(whole_film())
  tab = start_film()
  wait(4s)

  var seen = List<Text>()
  for change in 0..piece.size {
    expect text_of(tab, "#changes") == "{change}"
    seen.append(orders_on(tab, ".in_gate"))
    wait(1885ms)
  }

  expect_true_piece(seen)
  expect seen == piece
}

test "a pause holds the film, and it goes on from the same frame" {
  tab = start_film()
  wait(8s)
  tab.click("Pause")
  wait(30s)
  expect text_of(tab, "#changes") == "2"
  tab.click("Play")
  wait(2s)
  expect text_of(tab, "#changes") == "3"
}

test "the end gives the true totals, and another film starts afresh with a different piece" {
  set_time_limit(120s)
  reel = whole_film()
  tab = start_film()
  wait(3m)
  burned = reel.shots.count(shot => shot.villain is not none)
  expect tab.is_visible("The End")
  expect tab.is_visible("Home in {reel.frames().size - 1} changes, with {burned} takes burned.")

  tab.click("Roll another")
  expect text_of(tab, "#changes") == "0" and text_of(tab, "#burned") == "0"
  expect not tab.is_visible("The End") and tab.count(css(".dawn")) == 0
  wait(14s)
  shown = orders_on(tab, ".strip")
  expect shown.size == 9 and shown != reel.frames()[..9].map(order => order.digits())
}

test "a film can be abandoned in the middle of a fire, whether or not it's paused" {
  set_time_limit(120s)
  shot = whole_film().shots.first_where(shot => shot.villain is not none) else panic("no villain")
  tab = start_film()
  audience.wait_seconds(shot.end() - 0.2)
  if each(false, true) { tab.click("Pause") }
  expect tab.count(css(".villain, .fire")) == 2

  tab.click("New film")
  wait(10s)
  expect Speaker.cancel.calls.size == 1 and tab.is_visible("Roll the film")
  expect tab.count(css(".villain, .fire")) == 0 and orders_on(tab, ".strip") == ["123456"]
}

test "the length that's chosen is the one that plays, and the address brings that film back" {
  set_time_limit(120s)
  var reel = Film(42, 160)
  reel.compose_until(70.0)
  expected = reel.frames()[23..33].map(order => order.digits())

  tab = open_tab("/?print=42")
  tab.set_frame_rate(1)
  tab.click("5 min")
  tab.click("Roll the film")
  expect tab.address() == "/?print=42&length=feature"
  if each(false, true) {
    tab.reload()
    tab.click("Roll the film")
  }

  wait(60s)
  expect orders_on(tab, ".strip") == expected
}

test "a mistyped address still shows a film" {
  tab = open_tab(each("/", "/?print=0", "/?print=six&length=forever"))
  tab.click("Roll the film")
  wait(6s)
  expect text_of(tab, "#changes") == "1" and tab.address().ends_with("&length=short")
}

test "P plays and pauses, and a number follows its bell" {
  tab = open_tab("/")
  tab.press("4")
  tab.press("p")
  wait(6s)
  tab.press("p")
  wait(6s)
  expect text_of(tab, "#changes") == "1"
  expect tab.attribute("4 The Dowager", "aria-pressed") == "true"
}

test "nothing breaks under random clicks and keys" {
  set_time_limit(120s)
  start_film().run_random_steps(40)
}

test "holding P a little too long still pauses the film" {
  tab = start_film()
  tab.key_down("p")
  tab.key_repeat("p")
  tab.key_up("p")
  expect text_of(tab, "#play") == "Play"
}

test "every shortcut acts once, however long its key is held" {
  set_time_limit(120s)
  key = each(commands).keys
  tab = start_film()
  before = tab.screen()
  tab.key_down(key)
  after = tab.screen()
  expect after != before
  for _ in 0..3 {
    tab.key_repeat(key)
    expect tab.screen() == after
  }
}

test "at The End, only New film and Roll another let go of the film's address" {
  set_time_limit(8m)
  address = "/?print=77&length=short&requests=142536.0.4&call=1.8"
  tab = start_film(address)
  sit_through(tab)
  buttons = tab.texts(css("button:enabled")).filter(text => text is not "New film" | "Roll another")
  expect buttons.has("Play") and buttons.has("Watch again")

  for control in buttons + commands.map(command => command.keys) {
    if not tab.is_visible("The End") { sit_through(tab) }
    expect tab.is_visible("The End")
    if buttons.has(control) { tab.click(css("button", text: control)) } else { tab.press(control) }
    expect tab.address() == address
  }
}
