import random
import test_tabs { BrowserTab, css, open_tab, wait }
import ./audience { Silence, orders_on, sit_through, start_film, text_of, wait_for_frame }
import ./sound/speaker { Speaker }

with test_tabs, Speaker = Silence {}

const field = "Request an order"

test "a mistyped order is refused with a hint, and one with spaces is accepted" {
  set_time_limit(120s)
  tab = start_film("/?print=77")
  wait_for_frame(tab, 10)
  for typed in ["12345", "112345", "123457", "", "123456"] {
    tab.type(field, typed)
    tab.press_in(field, "enter")
    expect text_of(tab, "#answer")
      == if typed == "123456" {
        "Refused: the plain scale is home. Try another order, such as 135246."
      } else {
        "Refused: give each of the bells 1 to 6 once, as in 135246."
      }

    expect tab.value(field) == typed and tab.address() == "/?print=77&length=short"
  }

  tab.type(field, "1 3 5 2 4 6")
  tab.click("Ask")
  expect text_of(tab, "#answer") == "Accepted: he'll find a way to Queens."
  expect tab.value(field) == ""
  wait_for_frame(tab, 20)
  expect orders_on(tab, ".in_gate") == ["135246"]
}

test "typing a request neither follows a bell nor pauses" {
  tab = start_film()
  tab.press_in(field, each("1", "6", "p"))
  expect tab.count(css(".zigzag")) == 0 and text_of(tab, "#play") == "Pause"
}

test "he says why he refuses, and names the frame of an order that he already has" {
  set_time_limit(120s)
  tab = start_film("/?print=77")
  answers = [
    (10, "Tittums", "Accepted: Tittums is already composed, as frame 13."),
    (12, "Kings", "Refused: another request is open. Tittums comes first."),
    (13, "Tittums", "Refused: Tittums was already rung, in frame 13."),
    (38, "Tittums", "Refused: Tittums was already rung, in frame 13."),
    (54, "Queens", "Refused: it's too late for Queens, since home is already composed."),
  ]

  for (frame, button, answer) in answers {
    wait_for_frame(tab, frame)
    tab.click(button)
    expect text_of(tab, "#answer") == answer
  }

  wait(30s)
  expect tab.is_visible("Home in 60 changes, with 18 takes burned.")
}

test "from the frame that rings a request, his answer says that it was rung" {
  set_time_limit(120s)
  tab = start_film("/?print=77")
  wait_for_frame(tab, 10)
  tab.click("Back Rounds")
  wait_for_frame(tab, 21)
  expect text_of(tab, "#answer") == "Accepted: he'll find a way to Back Rounds."
  for frame in [22, 23] {
    wait_for_frame(tab, frame)
    expect text_of(tab, "#answer") == "As promised, Back Rounds was rung in frame 22."
  }

  wait(2m)
  expect tab.is_visible("The End")
  expect text_of(tab, "#answer") == "As promised, Back Rounds was rung in frame 22."
}

test "a refusal for another request gives way to saying that it was rung" {
  set_time_limit(120s)
  tab = start_film("/?print=77")
  tab.set_frame_rate(1)
  wait_for_frame(tab, 10)
  tab.click("Back Rounds")
  wait_for_frame(tab, 18)
  tab.click("Queens")
  wait_for_frame(tab, 21)
  expect text_of(tab, "#answer") == "Refused: another request is open. Back Rounds comes first."
  wait_for_frame(tab, 23)
  expect text_of(tab, "#answer") == "As promised, Back Rounds was rung in frame 22."
  wait(2m)
  expect tab.is_visible("The End")
  expect text_of(tab, "#answer") == "As promised, Back Rounds was rung in frame 22."
}

test "asking again for the open request changes nothing, and he says again that it's accepted" {
  set_time_limit(120s)
  tab = start_film("/?print=77")
  tab.set_frame_rate(1)
  wait_for_frame(tab, 10)
  tab.click("Queens")

  // By frame 18 it has been composed.
  for frame in [10, 18] {
    wait_for_frame(tab, frame)
    tab.click("Queens")
    expect text_of(tab, "#answer") == "Accepted: he'll find a way to Queens."
    expect tab.address() == "/?print=77&length=short&requests=135246.10.16"
  }

  wait_for_frame(tab, 21)
  expect text_of(tab, "#answer") == "As promised, Queens was rung in frame 20."
}

test "after a call he refuses even the open request, which is still rung" {
  set_time_limit(120s)
  tab = start_film("/?print=77")
  wait_for_frame(tab, 10)
  tab.click("Queens")
  tab.click("That's all!")
  wait_for_frame(tab, 12)
  tab.click("Queens")
  expect text_of(tab, "#answer")
    == "Refused: “That's all!” has been called, so he takes no more requests."
  expect text_of(tab, ".poster .name") == "Queens"
  expect tab.address() == "/?print=77&length=short&requests=135246.10.16&call=10.16"

  sit_through(tab)
  expect tab.is_visible("Home in 22 changes, with 0 takes burned.")
  expect tab.texts(css(".playbill li")) == ["Queens at frame 20"]

  tab.click("12 min")
  tab.click("Roll another")
  expect tab.address().ends_with("&length=epic") and not tab.address().contains("print=77&")
  expect text_of(tab, "#play") == "Pause"
}

test "a replayed request comes first, and his refusal gives way to saying that it was rung" {
  set_time_limit(120s)
  address = "/?print=77&length=short&requests=654321.10.16"
  tab = start_film(address)
  wait_for_frame(tab, 12)
  tab.click("Queens")
  expect text_of(tab, "#answer") == "Refused: another request is open. Back Rounds comes first."
  wait_for_frame(tab, 23)
  expect text_of(tab, "#answer") == "As promised, Back Rounds was rung in frame 22."
  sit_through(tab)
  expect tab.address() == address and tab.is_visible("Home in 61 changes, with 12 takes burned.")
}

test "his answer that a request is already composed stays up after its frame" {
  set_time_limit(120s)
  tab = start_film("/?print=77")
  wait_for_frame(tab, 10)
  tab.click("Tittums")
  wait_for_frame(tab, 14)
  expect text_of(tab, "#answer") == "Accepted: Tittums is already composed, as frame 13."
}

test "his answer to a replayed call replaces an older one" {
  set_time_limit(120s)
  tab = start_film("/?print=77&call=10.16")
  wait_for_frame(tab, 5)
  tab.type(field, "124356")
  tab.click("Ask")
  wait_for_frame(tab, 9)
  expect text_of(tab, "#answer").starts_with("Refused: 124356 was already rung")
  wait_for_frame(tab, 12)
  expect text_of(tab, "#answer") == "“That's all!” He is taking the shortest way home."
}

// What he says has to agree with the poster and the sign, which are drawn from the film itself.
fn expect_up_to_date(tab: BrowserTab, had_sign: Bool) {
  (answer, posted) = (text_of(tab, "#answer"), text_of(tab, ".poster .name"))
  has_sign = tab.count(css(".sign")) == 1
  if ["comes first", "find a way", "keeping"].any(words => answer.contains(words)) {
    expect posted != "" and answer.contains(posted) and not has_sign
  }

  if answer.contains("is taking") { expect has_sign }
  if has_sign and not had_sign { expect answer.contains("is taking") }
}

test "whatever is pressed, in a new film or a replay, his answer is never out of date" {
  set_time_limit(120s)
  var rng = random.new(each(1..=4))
  tab = start_film(each("/?print=77", "/?print=77&requests=142536.0.4&call=6.12"))
  tab.set_frame_rate(1)
  for _ in 0..40 {
    had_sign = tab.count(css(".sign")) == 1
    wait(1s)
    expect_up_to_date(tab, had_sign)
    if tab.is_disabled("Ask") or rng.chance(0.7) { continue }

    button = rng.choice(["Queens", "Kings", "Tittums", "Ask"]) else panic("there are buttons")
    is_open = text_of(tab, ".poster .name") == button and tab.count(css(".sign")) == 0
    address = tab.address()
    tab.click(button)
    expect_up_to_date(tab, had_sign: true)
    if is_open {
      expect text_of(tab, "#answer").starts_with("Accepted") and tab.address() == address
    }
  }
}

test "he says that he's keeping a request for the ending, until it has been rung" {
  set_time_limit(120s)
  tab = start_film("/?print=77")
  tab.set_frame_rate(1)
  wait_for_frame(tab, 42)
  tab.type(field, "214536")
  tab.click("Ask")
  wait_for_frame(tab, 52)
  expect text_of(tab, "#answer") == "Accepted: he's keeping 214536 for the ending."
  expect text_of(tab, ".poster .name") == "214536"
  wait(40s)
  expect text_of(tab, ".playbill p").starts_with("Home in 60 changes,")
  expect text_of(tab, "#answer") == "As promised, 214536 was rung in frame 58."
}

test "an order with no way on from it is refused as walled off" {
  set_time_limit(120s)
  tab = start_film("/?print=1&length=feature")
  wait_for_frame(tab, 46)
  tab.type(field, "512643")
  tab.click("Ask")
  expect text_of(tab, "#answer")
    == "Refused: 512643 is walled off. No way leads through it and on to home."
  expect tab.address() == "/?print=1&length=feature"
}

test "requests are only taken while a film is rolling or paused" {
  tab = open_tab("/?print=77")
  expect tab.is_disabled("Queens") and tab.is_disabled("Ask") and tab.is_disabled(field)
  tab.click("Roll the film")
  wait(1s)
  tab.click("Pause")
  tab.click("Queens")
  expect text_of(tab, "#answer") == "Accepted: he'll find a way to Queens."
  tab.click("New film")
  expect tab.is_disabled("Queens")
    and text_of(tab, "#answer") == "The conductor takes requests during the film."
}

test "on a phone the controls fit, and the answer is in sight whenever the button is" {
  set_time_limit(120s)
  tab = open_tab("/?print=77")
  tab.resize(each(320, 390), 664)
  tab.click("Roll the film")
  tab.click("Back Rounds")
  expect not tab.overflows_horizontally(css("html, .request-desk"))

  answer = tab.bounding_box(css("#answer"))
  expect text_of(tab, "#answer") == "Accepted: he'll find a way to Back Rounds."
  expect 0.0 <= answer.y and answer.y + answer.height <= 664.0
}
