import test_tabs { css, wait }
import ../audience { Silence, start_film, text_of }
import ../show/films { whole_film }
import ../sound/speaker { Speaker }

with test_tabs, Speaker = Silence {}

test "the ringers haul in the order that's rung, as its bells are marked in the gate" {
  set_time_limit(120s)
  tab = start_film()
  tab.set_frame_rate(30)
  wait(3280ms)
  for bell in whole_film().frames()[..2].flat_map(order => order.bells[..]) {
    lowest_hands = [1, 2, 3, 4, 5, 6].max_by(ringer => {
      position = tab.attribute(css("#ringer-{ringer} .grip"), "transform") else ""
      position.cut(' ').1?.strip_suffix(")")?.to_float() else panic("the hands have no position")
    })

    expect lowest_hands == bell
    expect text_of(tab, ".in_gate .struck") == "{bell}"
    wait(290ms)
  }
}
