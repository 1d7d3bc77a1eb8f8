// What a press does, in each phase of the film.
import ./projector

// `play` is the desk's first button, the P key and Watch again. `roll` is the playbill's main
// button.
pub type Control = play | roll

pub fn press(control: Control) {
  match (projector.phase, control) {
    (:waiting, :play) => projector.roll()
    (:waiting, :roll) => {
      projector.roll()
      leave_the_playbill()
    }
    (:rolling, _) => projector.pause()
    (:paused, _) => projector.resume()
    (:over, :play) => {
      projector.watch_again()
      leave_the_playbill()
    }
    (:over, :roll) => {
      projector.change_film()
      projector.roll()
      leave_the_playbill()
    }
  }
}

// The playbill's buttons are about to go, so the focus moves to the one that can pause the film.
fn leave_the_playbill() {
  Window.focus("play")

  // In a small window, the browser scrolls away from the film to show what has the focus.
  Window.scroll_into_view("screen")
}
