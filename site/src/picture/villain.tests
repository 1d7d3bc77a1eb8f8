import test_tabs { css }
import ../audience { Silence, orders_on, start_film, text_of, wait_seconds }
import ../show/films { rows_of, whole_film }
import ../sound/speaker { Speaker }

with test_tabs, Speaker = Silence {}

test "a doomed take burns while the frame that it repeated looms, and a good one does neither" {
  set_time_limit(120s)
  reel = whole_film()
  piece = rows_of(reel)
  tab = start_film()
  var now = 0.0
  for shot in reel.shots {
    wait_seconds(shot.end() - 0.15 - now)
    now = shot.end() - 0.15

    count = if shot.villain is none { 0 } else { 1 }
    expect tab.count(css(".fire")) == count and tab.count(css(".villain")) == count
    if shot.villain is none { continue }

    repeated = shot.orders[shot.orders.size - 1].digits()
    expect orders_on(tab, ".bench .guilty") == [repeated]
    expect orders_on(tab, ".villain") == [repeated]
    expect text_of(tab, ".villain .number").to_int() == piece.find(repeated)

    // The chart of the reel runs from 28 to 1252, and has room for 64 changes.
    mark = tab.attribute(css(".lair"), "x")?.to_float() else panic("his frame isn't marked")
    expect ((mark + 4.0 - 28.0) / 1224.0 * 64.0).round().to_int() == piece.find(repeated)
  }
}

test "a villain wears his frame where it can be read" {
  set_time_limit(120s)
  shot = whole_film().shots.first_where(shot => shot.villain is not none) else panic("no villain")
  tab = start_film()
  wait_seconds(shot.end() - 0.15)
  figure = tab.bounding_box(css(".villain .frame"))
  expect figure.overlaps(tab.bounding_box(css(".villain .leer")))
  expect figure.x > 0.0 and figure.height > tab.bounding_box(css(".in_gate")).height
}

test "a villain stands clear of the overview, and his frame is on the screen" {
  set_time_limit(120s)
  shot = whole_film().shots.first_where(shot => shot.villain is not none) else panic("no villain")
  (width, height) = each((390, 800), (1280, 800))
  tab = start_film()
  tab.resize(width, height)
  wait_seconds(shot.verdict() + 0.6)

  // He sways from side to side in under two seconds.
  for _ in 0..4 {
    screen = tab.bounding_box(css(".screen"))
    number = tab.bounding_box(css(".villain .number"))
    expect not tab.bounding_box(css(".villain .leer")).overlaps(tab.bounding_box(css(".reel")))
    expect number.y + number.height <= screen.y + screen.height
    wait_seconds(0.5)
  }
}
