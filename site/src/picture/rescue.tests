import test_tabs { css, wait }
import ../audience { Silence, orders_on, start_film, text_of, wait_seconds }
import ../show/films { whole_film }
import ../sound/speaker { Speaker }

with test_tabs, Speaker = Silence {}

test "the closing scale brings the dawn, cheers the ringers one by one, and ends in a rescue" {
  set_time_limit(120s)
  reel = whole_film()
  tab = start_film()
  wait_seconds(reel.strike_time(reel.frames().size - 1, 2) + 0.2 - 2.0)
  expect tab.count(css(".dawn")) == 0 and tab.count(css(".ringer .joyful")) == 0

  wait(2s)
  expect orders_on(tab, ".in_gate") == ["123456"]
  expect tab.count(css(".dawn")) == 1 and tab.count(css(".ringer .joyful")) == 2
  expect text_of(tab, "#caption") == "Home at last, and no other order was rung twice."
  expect not tab.is_visible("“Saved!”")

  wait(3s)
  expect tab.count(css(".ringer .joyful")) == 6 and tab.count(css(".dove")) > 0
  wait(2s)
  expect tab.is_visible("“Saved!”")
}
