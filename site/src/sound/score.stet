// The score says which notes go with each stretch of the film.
import ../ringing/order { Bell }
import ../ringing/peril
import ../show/film { Film, Shot }
import ../show/tempo { beat, frame_start }
import ./tones { Instrument }

// `bell` is the bell that the note belongs to, if any. Without a `length`, it rings until it dies.
pub data Note {
  at: F64,
  instrument: Instrument,
  pitch: Int,
  loudness: F64,
  bell: Bell? = none,
  length: F64? = none,
}

const octave = 12

// The tremolo hangs on this low B flat, the dominant, until the closing scale resolves it.
const dominant = 46

// The pianist waits until there's this much tension.
const first_unease = 0.25

// The bells run down a major scale to the tonic, which is E flat.
pub table pitch_of(bell: Bell) -> Int {
  1    => 72
  2    => 70
  3    => 68
  4    => 67
  5    => 65
  else => 63
}

spec fn due(film: Film, frame: Int, place: Int) -> F64 {
  require 0 <= frame < film.frames().size, 0 <= place < 6

  tempo.strike_time(frame, place, film.closing_frame() == frame)
}

spec fn is_strike(note: Note, film: Film, frame: Int, place: Int) -> Bool {
  opaque

  claim if result {
    0 <= frame < film.frames().size
      and 0 <= place < 6
      and identical(note.at, due(film, frame, place))
  }

  0 <= frame < film.frames().size
    and 0 <= place < 6
    and note.instrument == :tower_bell
    and identical(note.at, due(film, frame, place))
    and note.pitch == pitch_of(film.frames()[frame].bells[place])
}

// A tower bell that the piece doesn't call for.
spec fn is_stray(note: Note, film: Film) -> Bool {
  note.instrument == :tower_bell and every frame in 0..film.frames().size {
    every place in 0..6 { not is_strike(note, film, frame, place) }
  }
}

// The notes from `from`, up to but not including `to`. The film has to be composed that far.
pub fn notes_between(film: Film, from: F64, to: F64) -> List<Note> {
  claim every note in result { from <= note.at < to }
  claim every note in result { not is_stray(note, film) }

  // No tower bell that's due is left out.
  claim every frame in 0..film.frames().size {
    every place in 0..6 {
      if 0.0 <= from <= due(film, frame, place) < to <= tempo.hour {
        any note in result { is_strike(note, film, frame, place) }
      }
    }
  } by {
    tempo.bells_strike_in_their_frame(frame, place, film.closing_frame() == frame, from)
    tempo.bells_strike_in_their_frame(frame, place, film.closing_frame() == frame, to)
    prove film.frame_at(from) <= frame <= film.frame_at(to)
  }

  var notes = ringing(film, film.frame_at(from), film.frame_at(to))
  notes.append(conducting(film, from, to))
  if film.last_strike() is some(last) { notes.append(fanfare(last)) }
  notes.filter(note => from <= note.at < to).sorted_by(note => note.at)
}

fn ringing(film: Film, first: Int, last: Int) -> List<Note> {
  claim every note in result { not is_stray(note, film) }
  claim every frame in first..last + 1 {
    every place in 0..6 {
      any note in result { is_strike(note, film, frame, place) }
    }
  }

  var notes = List<Note>()
  for frame in first..last + 1 {
    notes.append(tower_bells(film, frame))
    notes.append(tremolo(frame, peril.tension(film.frames()[..frame + 1])))
  }

  notes
}

fn conducting(film: Film, from: F64, to: F64) -> List<Note> {
  claim every note in result { note.instrument != :tower_bell }

  var notes = List<Note>()
  for shot in film.shots {
    if shot.start() < to and from < shot.end() { notes.append(handbells(shot) + doom(shot)) }
  }

  notes
}

fn tower_bells(film: Film, frame: Int) -> List<Note> {
  claim result.size == 6 and every place in 0..6 { is_strike(result[place], film, frame, place) }

  loudness = if film.closing_frame() == frame { 0.42 } else { 0.3 }
  film.frames()[frame].bells.map(bell => {
    at = film.strike_time(frame, bell)
    Note { at, instrument: :tower_bell, pitch: pitch_of(bell), loudness, bell }
  })
}

// The conductor gets through a whole order in the time of one tower bell.
fn handbells(shot: Shot) -> List<Note> {
  claim every note in result { note.instrument == :handbell }

  var notes = List<Note>()
  for frame, order in shot.orders {
    for place, bell in order.bells {
      at = shot.start() + beat * (F64(frame) + F64(place) / 6.0)
      loudness = if place == 0 { 0.045 } else { 0.032 }
      notes.push(Note {
        at,
        instrument: :handbell,
        pitch: pitch_of(bell) + 2 * octave,
        loudness,
        bell,
      })
    }
  }

  notes
}

// A villain enters to a rolled diminished chord, and then the film catches.
fn doom(shot: Shot) -> List<Note> {
  if shot.villain is none { return [] }
  flames = Note {
    at: shot.ignition(),
    instrument: :fire,
    pitch: 58 + shot.number % 5,
    loudness: 0.1,
  }

  rolled_chord([50, 53, 56, 59], shot.verdict(), 0.035) + [flames]
}

fn rolled_chord(pitches: [Int], start: F64, loudness: F64, step: F64 = 0.03) -> List<Note> {
  List.filled_by(pitches.size, number => Note {
    at: start + step * F64(number),
    instrument: :piano,
    pitch: pitches[number],
    loudness,
  })
}

// Two low notes alternate. They grow quicker and louder, and close from an octave to a semitone.
fn tremolo(frame: Int, tension: F64) -> List<Note> {
  if tension < first_unease { return [] }
  strain = (tension - first_unease) / (1.0 - first_unease)
  interval = [octave, 10, 7, 6, 3, 1][(strain * 5.0).floor().to_int_clamped(0, 5)]
  seconds = frame_start(frame + 1) - frame_start(frame)
  count = 2 * (seconds * (3.0 + 4.5 * strain)).round().to_int_clamped(low: 1)
  step = seconds / F64(count)

  List.filled_by(count, number => Note {
    at: frame_start(frame) + step * F64(number),
    instrument: :piano,
    pitch: dominant + interval * (number % 2),
    loudness: 0.035 + 0.1 * strain + 0.1 * strain * strain,
    length: 1.2 * step,
  })
}

// The closing scale is heard by itself. On its last bell the piano lands on the home chord at last,
// runs up the keyboard, and signs off under the final card.
fn fanfare(start: F64) -> List<Note> {
  claim every note in result { note.instrument != :tower_bell }

  rolled_chord([27, 39, 46, 55], start, 0.16)
    + rolled_chord([51, 55, 58, 63, 67, 70, 75, 79, 82, 87], start + 0.7, 0.11, step: 0.11)
    + rolled_chord([39, 51, 58, 63, 67, 75], start + 2.6, 0.13)
}
