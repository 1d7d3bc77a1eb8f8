// Before and after a film, the playbill stands where its next frames would be, or on a narrow
// screen, below them.
import icons { Icon }
import ../catalog { Length }
import ../controls
import ../projector
import ../show/request { name_of }

pub view Playbill() {
  <div class="playbill">
    if projector.phase == :over {
      <div class="row">
        <h2 class="the-end">"The End"</h2>
        <button on.click={controls.press(:play)}>"Watch again"</button>
      </div>
      <p>
        "Home in {projector.frame} changes, with {projector.burned_count.with_noun("take", "takes")} burned."
      </p>
      if projector.film.call is some(call) {
        <p class="called">"Called home at frame {call.asked_at}"</p>
      }
      if not projector.requested.is_empty() {
        <ul aria-label="Requests rung" tabindex="0">
          for frame in projector.requested {
            <li>"{name_of(projector.spliced[frame])} at frame {frame}"</li>
          }
        </ul>
      }
    } else {
      <h2>"Can they get home without repeating an order?"</h2>
      <p>"Turn your sound on. Click a ringer to follow their bell."</p>
    }
    <div class="row">
      <div class="segmented" role="group" aria-label="Length">
        for length in Length.all {
          <button
            aria-pressed={projector.next_length == length}
            on.click={projector.choose(length)}
          >
            "{length.minutes} min"
          </button>
        }
      </div>
      <button class="primary" on.click={controls.press(:roll)}>
        <Icon name={icons.play}/>
        if projector.phase == :over { "Roll another" } else { "Roll the film" }
      </button>
    </div>
  </div>
}
