// The projectionist's desk, under the screen.
import icons { Icon }
import ./controls
import ./projector
import ./ringing/atlas { order_count }
import ./ringing/peril

live unrung_count = order_count - Set.of(projector.rung).size

// The film and his answer could both be out of the window. If it's too small for them and the desks
// between, style.css moves his answer above the screen.
fn call_home() {
  projector.call_home()
  Window.scroll_into_view("screen")
  Window.scroll_into_view("answer")
}

pub view Desk() {
  <div class="desk">
    <div class="row">
      <button id="play" on.click={controls.press(:play)}>
        if projector.phase == :rolling { "Pause" } else { "Play" }
      </button>
      <button disabled={projector.phase == :waiting} on.click={projector.change_film()}>
        "New film"
      </button>
      <button disabled={not projector.is_showing} on.click={call_home()}>"That's all!"</button>
      <label class="volume">
        <Icon name={icons.volume_2}/>
        <input
          type="range"
          aria-label="Volume"
          min="0"
          max="100"
          value={projector.volume_percent}
          on.input={projector.set_volume(value)}
        />
      </label>
    </div>
    <dl>
      <div><dt>"Ways out"</dt><WaysOut/></div>
      <div><dt>"Changes rung"</dt><dd id="changes">"{projector.frame}"</dd></div>
      <div><dt>"Orders unrung"</dt><dd id="unrung">"{@unrung_count}"</dd></div>
      <div><dt>"Takes burned"</dt><dd id="burned">"{projector.burned_count}"</dd></div>
    </dl>
  </div>
}

// A door for each change that could come next. It's lit if its order hasn't been used.
view WaysOut() {
  <dd>
    <span class="doors" class.cornered={projector.is_cornered}>
      for door, is_open in peril.open_doors(projector.rung) key door {
        <span class="door" class.open={is_open}></span>
      }
    </span>
    <span id="ways-out">
      if projector.is_rescued { "Home" } else { "{peril.ways_out(projector.rung)}" }
    </span>
  </dd>
}
