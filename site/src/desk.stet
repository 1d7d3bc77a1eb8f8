// The projectionist's desk, under the screen.
import ./projector

pub view Desk() {
  <div class="desk">
    <div class="row">
      <button
        on.click={if projector.phase == :rolling { projector.pause() } else { projector.roll() }}
        disabled={projector.phase == :over}
      >
        if projector.phase == :rolling { "Pause" } else { "Play" }
      </button>
    </div>
    <dl>
      <div><dt>"Changes rung"</dt><dd id="changes">"{projector.frame}"</dd></div>
    </dl>
  </div>
}
