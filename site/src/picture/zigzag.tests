import test_tabs { BrowserTab, css, wait }
import ../audience { Silence, orders_on, start_film }
import ../show/films { whole_film }
import ../sound/speaker { Speaker }

with test_tabs, Speaker = Silence {}

fn heights(tab: BrowserTab, line: Str) -> List<F64> {
  corners = tab.attribute(css(line), "points") else panic("the line has no points")
  corners.words().list().filter_map(corner => corner.cut(',').1?.to_float())
}

test "clicking a ringer brings their bell forward, and traces where it really went" {
  set_time_limit(120s)
  tab = start_film()
  wait(30s)
  tab.click("3 The Vicar")
  expect Speaker.set_mix.calls.last()?.args.forward == 3
  expect tab.count(css("#ringer-3.forward")) == 1 and tab.count(css(".ringer.behind")) == 5

  on_strip = orders_on(tab, ".strip").filter_map(digits => digits.find('3'))
  expect heights(tab, ".zigzag polyline") == on_strip.map(place => 36.0 + 21.0 * F64(place))

  // Frame 14 is in the gate, so the strip starts at frame 7.
  expect tab.attribute(css(".zigzag polyline"), "points")?.starts_with("{7 * 88},") == true
  rung = whole_film().frames()[..15].filter_map(order => order.digits().find('3'))
  expect heights(tab, ".reel .followed polyline") == rung.map(place => 6.0 * F64(place))
}

test "one bell is followed at a time, even in a pause, and a second click lets it go" {
  tab = start_film()
  wait(5s)
  tab.click("3 The Vicar")
  tab.click("Pause")
  tab.click("6 The Blacksmith")
  expect tab.attribute("3 The Vicar", "aria-pressed") == "false"
  expect Set.of(tab.texts(css(".zigzag text"))) == Set.of(["6"])

  tab.click("6 The Blacksmith")
  expect tab.count(css(".zigzag")) == 0 and tab.count(css(".ringer.behind")) == 0
  expect Speaker.set_mix.calls.last()?.args.forward is none
}
