import test_tabs { wait }
import ./audience { Silence, orders_on, start_film, text_of, whole_film }
import ./ringing/helpers { expect_true_piece }
import ./sound/speaker { Speaker }

with test_tabs, Speaker = Silence {}

test "the frames that pass through the gate make a true piece, at a steady pace" {
  set_time_limit(120s)
  piece = whole_film().frames().map(order => order.digits())
  tab = start_film()
  wait(4s)

  var seen = List<Text>()
  for change in 0..piece.size {
    expect text_of(tab, "#changes") == "{change}"
    seen.append(orders_on(tab, ".in_gate"))
    wait(1885ms)
  }

  expect_true_piece(seen)
  expect seen == piece
}

test "a pause holds the film, and it goes on from the same frame" {
  tab = start_film()
  wait(8s)
  tab.click("Pause")
  wait(30s)
  expect text_of(tab, "#changes") == "2"
  tab.click("Play")
  wait(2s)
  expect text_of(tab, "#changes") == "3"
}
