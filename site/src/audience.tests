// What the page tests share.
import test_tabs { BrowserTab, css, open_tab, wait }
import ./ringing/order { Bell }
import ./sound/score { Note }
import ./sound/speaker { Speaker }

// A speaker that plays nothing. A test hears it by reading its calls.
pub data Silence { lag: F64 = 0.0 }

pub Silence is Speaker {
  fn wake(self) {}
  fn cue(self, _notes: [Note], _now: F64) {}
  fn latency(self) -> F64 { @lag }
  fn cancel(self, from: F64) -> F64? { from }
  fn set_mix(self, _volume: F64, _forward: Bell?) {}
}

// A film that has just started, with few enough pictures a second that it's quick to sit through.
pub fn start_film(address: Str = "/?print=1") -> BrowserTab {
  tab = open_tab(address)
  tab.set_frame_rate(4)
  tab.click("Roll the film")
  tab
}

// The orders on the frames that match a selector, each as six digits.
pub fn orders_on(tab: BrowserTab, frames: Str) -> List<Text> {
  tab.texts(css("{frames} .bell")).chunks(6).map(digits => digits.join(""))
}

pub fn text_of(tab: BrowserTab, selector: Str) -> Text { tab.texts(css(selector)).join(" ") }

pub fn wait_seconds(seconds: F64) {
  wait(Duration.from_ms((seconds * 1000.0).round().to_int_clamped()))
}

// Lets the film run until "Changes rung" shows `frame`.
pub fn wait_for_frame(tab: BrowserTab, frame: Int) {
  now = text_of(tab, "#changes").to_int() else panic("the changes aren't counted")
  if frame > now + 2 { wait(1885ms * (frame - now - 2)) }
  for _ in 0..50 {
    if text_of(tab, "#changes") != "{frame}" { wait(250ms) }
  }

  expect text_of(tab, "#changes") == "{frame}"
}

// Lets a 2-minute film run to The End, without drawing it on the way.
pub fn sit_through(tab: BrowserTab) {
  tab.hide()
  wait(3m)
  tab.show()
}
