// How much of one frequency there is in the first fifth of a second.
fn strength(samples: [F32], hertz: F64) -> F64 {
  var across = 0.0, up = 0.0
  for at in 0..8820 {
    angle = tau * hertz * F64(at) / 44100.0
    across += F64(samples[at]) * angle.cos()
    up += F64(samples[at]) * angle.sin()
  }

  across.hypot(up)
}

expect frequency(69) == 440.0 and frequency(63).is_near(311.13, 0.01)

test "a note starts and ends in silence, and never clips" {
  samples = each(Instrument.all).samples()
  expect samples.first() == 0.0 and samples.last() == 0.0
  expect samples.all(sample => -1.0 <= sample <= 1.0)
  expect samples.any(sample => sample.abs() > 0.99)
}

test "a tower bell has a strong octave, and a minor third and not a major one" {
  samples = Instrument.tower_bell.samples()
  expect strength(samples, 622.25) > strength(samples, 311.13)
  expect strength(samples, 370.0) > 5.0 * strength(samples, 392.0)
}

test "the handbell and the piano are in tune" {
  (instrument, hertz) = each((Instrument.handbell, 1244.5), (Instrument.piano, 116.54))
  samples = instrument.samples()
  expect strength(samples, hertz) > 3.0 * strength(samples, hertz * each(0.944, 1.059))
}
