// The Perils of Six Bells: change ringing, composed as it plays, and shown as a silent melodrama.
import site
import widgets/shortcuts { Command }
import ./controls
import ./desk { Desk }
import ./picture/layout
import ./picture/screen { Screen }
import ./program_notes { ProgramNotes }
import ./projector
import ./request_desk { RequestDesk }
import ./ringing/order { Bell, all_bells }
import ./sound/speaker { Speaker, WebAudio }

with Speaker = WebAudio {}

// The built site works from any folder.
const config = site.Config { base: "./" }

type Shortcut = play_or_pause | follow(Bell)

const commands = all_bells.map(bell => Command {
  id: Shortcut.follow(bell),
  label: "Follow bell {bell}",
  keys: "{bell}",
}) + [Command { id: Shortcut.play_or_pause, label: "Play or pause", keys: "p" }]

var listener = shortcuts.Listener()

fn press(event: KeyEvent) {
  // Every shortcut is a toggle, so a held key would flip it back and forth.
  if event.repeat { return }

  match @listener.press(event, commands) {
    some(:play_or_pause) => controls.press(:play)
    some(:follow(bell)) => projector.toggle_following(bell)
    none => {}
  }
}

view Page() {
  <main
    class="dark"
    class.answering-call={projector.is_answering_call}
    style.--screen-shape="{layout.current.width} / {layout.current.height}"
    on.keydown={press(event)}
  >
    <h1>"The Perils of Six Bells"</h1>
    <Screen/>
    <Desk/>
    <RequestDesk/>
    <ProgramNotes/>
  </main>
}
