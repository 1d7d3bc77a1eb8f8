import test_tabs { wait }
import ../audience { start_film, text_of }

// The other page tests have a silent speaker. Here, any call that the browser refuses is a panic.
test "the browser's own audio takes notes, a pause and a new volume" with test_tabs {
  set_time_limit(120s)
  tab = start_film()
  wait(8s)
  tab.click("Pause")
  tab.type("Volume", "0")
  tab.click("Play")
  wait(2s)
  expect text_of(tab, "#changes") == "3"
}
