import test_tabs { css, open_tab, wait }
import ../audience { Silence, start_film }
import ../sound/speaker { Speaker }

with test_tabs, Speaker = Silence {}

test "the film flickers, unless the viewer has asked for less motion" {
  set_time_limit(120s)
  tab = start_film()
  before = tab.attribute(css(".wear rect"), "opacity")
  wait(500ms)
  expect tab.is_visible(css(".wear")) and tab.attribute(css(".wear rect"), "opacity") != before
  tab.set_reduced_motion(true)
  expect not tab.is_visible(css(".wear"))
}

test "on any screen, the bench, the gate and the ringers' buttons are where they belong" {
  set_time_limit(120s)
  (width, height) = each((1280, 800), (360, 740), (844, 390))
  tab = open_tab("/?print=1")
  tab.set_frame_rate(4)
  tab.resize(width, height)
  expect not tab.overflows_horizontally(css("html, .playbill"))

  // The bench is farthest from the gate just as a scene begins.
  tab.click("Roll the film")
  wait(5200ms)
  screen = tab.bounding_box(css(".screen"))
  expect tab.bounding_boxes(css(".blank"))
    .all(slot => slot.x + slot.width <= screen.x + screen.width)

  gate = tab.bounding_box(css(".gate"))
  ringing = tab.bounding_box(css(".in_gate .image"))
  expect gate.x < ringing.x and ringing.x + ringing.width < gate.x + gate.width

  for at, button in tab.bounding_boxes(css("[aria-label='Ringers to follow'] button")) {
    face = tab.bounding_box(css("#ringer-{at + 1} .face"))
    expect button.x < face.x and face.x + face.width < button.x + button.width
  }
}

test "on a phone whose desk is below the fold, rolling the film leaves the ringers in sight" {
  set_time_limit(120s)
  tab = open_tab("/?print=1")
  tab.resize(390, 664)
  tab.click("Roll the film")
  expect tab.bounding_box(css("#ringer-1 .face")).y >= 0.0
}

test "in any window, rolling the film shows as much of it as fits" {
  set_time_limit(120s)
  tab = open_tab("/?print=1")
  width = each(300, 390, 667, 844, 1400)
  for height in 300..1000 by 70 {
    tab.resize(width, height)
    tab.click("Roll the film")

    screen = tab.bounding_box(css(".screen"))
    in_sight = min(screen.y + screen.height, F64(height)) - max(screen.y, 0.0)
    expect in_sight.is_near(min(screen.height, F64(height)), 1.0)
    expect tab.is_focused("Pause")
    tab.click("New film")
  }
}
