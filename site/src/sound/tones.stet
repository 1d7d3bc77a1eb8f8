// The instruments. Each is worked out once as samples, and played faster or slower for its pitch.
import math { tau }
import random

pub const sample_rate = 44100.0

// Pitches are MIDI note numbers. `pitch` is the one that the instrument's samples are made at.
pub table Instrument | pitch: Int | seconds: F64 {
  tower_bell         | 63         | 6.0
  handbell           | 87         | 0.5
  piano              | 46         | 4.0
  fire               | 60         | 1.3
}

// A sine wave that dies away. `ratio` is to the note's own frequency, and `life` is how many
// seconds it takes to fall to about a third.
data Partial { ratio: F64, level: F64, life: F64 }

// A church bell's partials, by the names that bell founders give them. The minor third in the
// tierce is what makes it sound like one. No bell is quite round, so the lowest come in pairs that
// beat against each other.
table BellPartial | ratio: F64 | level: F64 | life: F64 {
  hum             | 0.5        | 0.3        | 2.0
  hum_twin        | 0.502      | 0.1        | 2.0
  prime           | 1.0        | 0.5        | 0.9
  prime_twin      | 1.004      | 0.15       | 0.9
  tierce          | 1.19       | 0.42       | 0.7
  quint           | 1.5        | 0.1        | 0.5
  nominal         | 2.0        | 1.0        | 0.55
  tenth           | 2.51       | 0.2        | 0.2
  eleventh        | 2.66       | 0.18       | 0.15
  superquint      | 2.99       | 0.6        | 0.28
  octave_nominal  | 4.1        | 0.42       | 0.17
  upper_fourth    | 5.38       | 0.26       | 0.1
  upper_sixth     | 6.73       | 0.18       | 0.06
  clang           | 8.17       | 0.14       | 0.035
  clapper         | 11.3       | 0.14       | 0.012
}

const handbell_partials = [
  Partial { ratio: 1.0, level: 1.0, life: 0.11 },
  Partial { ratio: 3.0, level: 0.3, life: 0.04 },
]

pub fn frequency(pitch: Int) -> F64 { 440.0 * (F64(pitch - 69) / 12.0).exp2() }

// One note, with its loudest sample at 1.
pub fn Instrument.samples(self) -> List<F32> {
  finish(match self {
    :tower_bell => @sum_of(BellPartial.all.map(part => Partial {
      ratio: part.ratio,
      level: part.level,
      life: part.life,
    }))
    :handbell => @sum_of(handbell_partials)
    :piano => @sum_of(piano_partials())
    :fire => crackle(@seconds)
  })
}

// Two stiff strings that are a little out of tune with each other, as a cinema's piano would be.
fn piano_partials() -> List<Partial> {
  var partials = List<Partial>()
  for number in 1..=14 {
    harmonic = F64(number)
    ratio = harmonic * (1.0 + 0.0002 * harmonic * harmonic).sqrt()

    // The hammer strikes an eighth of the way along.
    level = (tau * harmonic / 16.0).sin() / harmonic
    life = 1.5 / (1.0 + 0.3 * harmonic)
    partials.push(Partial { ratio, level, life })
    partials.push(Partial { ratio: ratio * 1.003, level: level * 0.6, life })
  }

  partials
}

fn sample_count(seconds: F64) -> Int { (seconds * sample_rate).to_int_clamped(low: 0) }

fn Instrument.sum_of(self, partials: [Partial]) -> List<F64> {
  var samples = List.filled(sample_count(@seconds), 0.0)
  for partial in partials {
    // Each sample of a dying sine follows from the two before, which is far quicker than `sin`.
    turn = tau * frequency(@pitch) * partial.ratio / sample_rate
    decay = (-1.0 / (partial.life * sample_rate)).exp()
    spring = 2.0 * decay * turn.cos()
    var now = 0.0, next = partial.level * decay * turn.sin()
    for edit sample in samples {
      sample += now
      after = spring * next - decay * decay * now
      now = next
      next = after
    }
  }

  samples
}

// A soft roar that flares and dies, with sparks in it.
fn crackle(seconds: F64) -> List<F64> {
  var rng = random.new(1), samples = List<F64>(), roar = 0.0, spark = 0.0
  count = sample_count(seconds)
  for at in 0..count {
    share = F64(at) / F64(count)
    hiss = 2.0 * rng.float() - 1.0
    roar += 0.05 * (hiss - roar)
    spark = if rng.chance(0.0008) { rng.float() } else { spark * 0.98 }
    samples.push((roar + spark * hiss) * share.sqrt() * (1.0 - share))
  }

  samples
}

// How the tower answers a clap, which is noise that dies away and grows duller as it does.
pub fn echo(seed: Int) -> List<F32> {
  var rng = random.new(seed), samples = List<F64>(), level = 0.0
  for at in 0..sample_count(2.0) {
    time = F64(at) / sample_rate
    level += (2.0 * rng.float() - 1.0 - level) / (2.0 + 6.0 * time)
    samples.push(level * (-2.6 * time).exp())
  }

  finish(samples)
}

// Brings the peak to 1, and fades the last quarter out so that the end doesn't click.
fn finish(samples: [F64]) -> List<F32> {
  var peak = 0.0
  for sample in samples { peak = max(peak, sample.abs()) }
  List.filled_by(samples.size, at => {
    fade = min(4.0 * F64(samples.size - 1 - at) / F64(samples.size), 1.0)
    F32(samples[at] * fade / peak)
  })
}
