// Each ringer has a button over them, with their name at its foot.
import ../projector
import ../ringing/order { all_bells }
import ./cast
import ./layout

pub view NamePlates() {
  <div
    role="group"
    aria-label="Ringers to follow"
    style.width="{600.0 * layout.current.ringer_gap / layout.current.width}%"
  >
    for bell in all_bells {
      title = cast.player_of(bell).title
      <button
        class="plain"
        aria-label="{bell} {title}"
        aria-pressed={projector.followed == bell}
        on.click={projector.toggle_following(bell)}
      >
        <span class="plate"><b>"{bell}"</b><span class="name">{title}</span></span>
      </button>
    }
  </div>
}
