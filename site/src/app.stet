// The Perils of Six Bells: change ringing, composed as it plays, and shown as a silent melodrama.
import ./desk { Desk }
import ./picture/screen { Screen }
import ./sound/speaker { Speaker, WebAudio }

with Speaker = WebAudio {}

view Page() {
  <main class="dark">
    <h1>"The Perils of Six Bells"</h1>
    <Screen/>
    <Desk/>
  </main>
}
