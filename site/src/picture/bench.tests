import test_tabs { css }
import ../audience { Silence, orders_on, start_film, text_of, wait_seconds }
import ../show/films { whole_film }
import ../sound/speaker { Speaker }

with test_tabs, Speaker = Silence {}

test "every take of the search is shown at the end of the strip, with its true verdict" {
  set_time_limit(120s)
  reel = whole_film()
  tab = start_film()
  var now = 0.0, burned = 0
  for shot in reel.shots {
    wait_seconds(shot.verdict() - 0.03 - now)
    expect text_of(tab, "#caption") == "Take {shot.number}: the conductor is trying a way on…"

    wait_seconds(0.23)
    now = shot.verdict() + 0.2

    tried = orders_on(tab, ".negative") + orders_on(tab, ".bench .guilty")
    expect tried == shot.orders.map(order => order.digits())
    expect orders_on(tab, ".strip").last() == reel.frames()[shot.first - 1].digits()
    expect tab.texts(css(".bench .number")).first() == "{shot.first}"

    // This works the verdict out afresh, from the frames that have passed the gate.
    last = tried[tried.size - 1]
    rung = reel.frames()[..text_of(tab, "#changes").to_int() else 0].map(order => order.digits())
    verdict = match rung.find(last) {
      some(0) => "home is in sight. Print it!"
      some(frame) => "{last} was already rung, in frame {frame}. Cut!"
      none => "four orders that have never been rung. Print it!"
    }

    if verdict.ends_with("Cut!") { burned += 1 }
    expect text_of(tab, "#caption") == "Take {shot.number}: {verdict}"
    expect text_of(tab, "#burned") == "{burned}"
  }

  wait_seconds(1.0)
  expect burned > 10 and tab.count(css(".negative")) == 0
}
