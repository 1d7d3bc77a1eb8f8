// Films for the tests to look at.
import ../ringing/helpers { expect_true_piece }
import ./film { Film }
import ./tempo

// The film as the projector has it, a little way into `frame`.
pub fn film_at(frame: Int, print: Int = 77, changes: Int = 60) -> Film {
  var film = Film(print, changes)
  film.compose_until(tempo.frame_start(frame) + 1.6)
  film
}

// Composes the rest of a film, which has to make a true piece.
pub fn finished(take film: Film) -> Film {
  film.compose_until(tempo.hour)
  expect_true_piece(rows_of(film))
  film
}

// A print that nobody asks anything of.
pub fn whole_film(print: Int = 1, changes: Int = 60) -> Film { finished(Film(print, changes)) }

// The digits of each frame.
pub fn rows_of(film: Film) -> List<Text> { film.frames().map(order => order.digits()) }
