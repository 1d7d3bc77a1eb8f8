import test_tabs { BrowserTab, css, wait }
import ../audience { Silence, orders_on, start_film, text_of, wait_for_frame }
import ../sound/speaker { Speaker }

with test_tabs, Speaker = Silence {}

// How far along the strip or the overview its star is.
fn star_on(tab: BrowserTab, part: Str) -> Int? {
  transform = try tab.attribute(css("{part} .star"), "transform")
  (try (try transform.strip_prefix("translate(")).cut(' ').0.to_float()).round().to_int()
}

test "a request is posted until it's rung, and then has a card, two stars and a line at the end" {
  set_time_limit(120s)
  tab = start_film("/?print=77")
  wait_for_frame(tab, 10)
  expect tab.count(css(".poster, .star")) == 0
  tab.click("Pause")
  tab.click("Back Rounds")
  expect text_of(tab, ".poster text") == "WANTED Back Rounds 654321"
  tab.click("Play")

  wait_for_frame(tab, 16)
  expect orders_on(tab, ".in_gate") == ["125463"]
  wait_for_frame(tab, 18)
  tab.click("Queens")
  expect text_of(tab, "#answer") == "Refused: another request is open. Back Rounds comes first."
  wait_for_frame(tab, 21)
  expect tab.count(css(".poster")) == 1 and tab.count(css(".title-card")) == 0

  wait_for_frame(tab, 22)
  expect orders_on(tab, ".in_gate") == ["654321"] and tab.count(css(".poster")) == 0
  expect text_of(tab, ".title-card p") == "By request: Back Rounds"

  // A frame is 88 wide. The overview runs from 28 to 1252, and has room for 64 changes.
  wait_for_frame(tab, 23)
  expect tab.count(css(".title-card")) == 0
  expect star_on(tab, ".strip") == 22 * 88 and star_on(tab, ".reel") == 449

  wait(2m)
  expect tab.is_visible("The End") and tab.count(css(".reel .star")) == 1
  expect tab.texts(css(".playbill li")) == ["Back Rounds at frame 22"]
}

test "a request that was already composed has its card and star too, but the gasp comes first" {
  set_time_limit(120s)
  tab = start_film("/?print=77")
  wait_for_frame(tab, 10)
  tab.click("Tittums")
  wait_for_frame(tab, 13)
  expect text_of(tab, ".title-card p") == "By request: Tittums"
  expect star_on(tab, ".strip") == 13 * 88

  for (digits, frame, card) in [
    ("214653", 56, "By request: 214653"),
    ("214536", 58, "“Only one way out!”"),
  ] {
    wait_for_frame(tab, frame - 1)
    tab.type("Request an order", digits)
    tab.click("Ask")
    expect text_of(tab, ".poster text") == "WANTED {digits} by the house"
    wait_for_frame(tab, frame)
    expect text_of(tab, ".title-card p") == card
  }

  wait(20s)
  expect tab.is_visible("Home in 60 changes, with 18 takes burned.")
  expect tab.texts(css(".playbill li"))
    == ["Tittums at frame 13", "214653 at frame 56", "214536 at frame 58"]
}
