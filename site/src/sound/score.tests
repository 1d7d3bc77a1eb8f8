import ../show/films { whole_film }

fn part_for(instrument: Instrument, film: Film, from: F64, to: F64) -> List<Note> {
  notes_between(film, from, to).filter(note => note.instrument == instrument)
}

test "no note is lost or doubled by composing and cueing a little at a time" {
  set_time_limit(120s)
  (changes, step_count) = each((60, 400), (360, 2000))
  var film = Film(1, changes), notes = List<Note>()
  for step in 0..step_count {
    film.compose_until(F64(step + 1) * 0.4)
    notes.append(notes_between(film, F64(step) * 0.4, F64(step + 1) * 0.4))
  }

  expect notes == notes_between(whole_film(1, changes), 0.0, tempo.hour)
}

test "the handbells ring each take's orders, faintly, while it's being tried" {
  film = whole_film()
  for shot in film.shots {
    heard = part_for(:handbell, film, shot.start(), shot.verdict())
    expect heard.map(note => note.pitch - 24)
      == shot.orders.flat_map(order => order.bells.map(pitch_of))
    expect heard.all(note => note.loudness < 0.05)
  }
}

test "there's a fire for each doomed take, and none for a good one" {
  film = whole_film()
  for shot in film.shots {
    expect part_for(:fire, film, shot.start(), shot.end()).size
      == if shot.villain is none { 0 } else { 1 }
  }
}

test "the tremolo is silent at first, and is tightest when there's one way out" {
  film = whole_film()
  expect part_for(:piano, film, 0.0, frame_start(3)).is_empty()

  last_change = film.frames().size - 2
  cornered = part_for(:piano, film, frame_start(last_change), frame_start(last_change + 1))
  uneasy = tremolo(last_change, 0.3)
  expect uneasy[..4].map(note => note.pitch) == [46, 58, 46, 58]
  expect cornered[..4].map(note => note.pitch) == [46, 47, 46, 47]
  expect cornered.size > 2 * uneasy.size and cornered[0].loudness > 3.0 * uneasy[0].loudness
}

test "nothing else plays during the closing scale, and then the piano has only the home chord" {
  film = whole_film()
  closing = film.frames().size - 1
  last_strike = film.strike_time(closing, 6)
  before = notes_between(film, frame_start(closing), last_strike)
  expect before.map(note => note.pitch) == [72, 70, 68, 67, 65]

  after = part_for(:piano, film, last_strike, tempo.hour)
  expect Set.of(after.map(note => (note.pitch - 63).floor_mod(12))) == Set.of([0, 4, 7])
}
