// The projectionist's desk, under the screen.
import icons { Icon }
import ./projector

pub view Desk() {
  <div class="desk">
    <div class="row">
      <button
        on.click={if projector.phase == :rolling { projector.pause() } else { projector.roll() }}
        disabled={projector.phase == :over}
      >
        if projector.phase == :rolling { "Pause" } else { "Play" }
      </button>
      <label class="volume">
        <Icon name={icons.volume_2}/>
        <input
          type="range"
          aria-label="Volume"
          min="0"
          max="100"
          value={projector.volume_percent}
          on.input={projector.set_volume(value)}
        />
      </label>
    </div>
    <dl>
      <div><dt>"Changes rung"</dt><dd id="changes">"{projector.frame}"</dd></div>
      <div><dt>"Takes burned"</dt><dd id="burned">"{projector.burned_count}"</dd></div>
    </dl>
  </div>
}
