// Picks the tower bells out of a recording, knowing only their pitches and what a bell sounds like.
const sampleRate = 44100

// The falling scale from C to E flat, in hertz, and a church bell's strongest partials.
const scale = [523.25, 466.16, 415.3, 392.0, 349.23, 311.13]
const partials = [1, 1.19, 2, 2.99, 4.1]

// The ear goes by hundredths of a second.
const perSecond = 100
const glimpse = 6
const shortestGap = 8

// For this many seconds, a much fainter sound of the same bell is the tower's echo.
const echoTime = 0.5

// Running totals of a frequency's two phases, from which any stretch of it can be measured.
function totals(samples, hertz) {
  const across = [0], up = [0], turn = (2 * Math.PI * hertz) / sampleRate
  const [cos, sin] = [Math.cos(turn), Math.sin(turn)]
  let x = 1, y = 0, sumX = 0, sumY = 0
  for (let at = 0; at < samples.length; at += 1) {
    sumX += samples[at] * x
    sumY += samples[at] * y
    const nextX = x * cos - y * sin
    y = x * sin + y * cos
    x = nextX
    if ((at + 1) % (sampleRate / perSecond) === 0) {
      across.push(sumX)
      up.push(sumY)
    }
  }
  return [across, up]
}

// How much a frequency differs between the glimpses before and after a moment.
function surge(phases, at) {
  const [x, y] = phases.map(sums => sums[at + glimpse] - 2 * sums[at] + sums[at - glimpse] || 0)
  return (Math.hypot(x, y) * perSecond) / (glimpse * sampleRate)
}

// A strike is a moment when all of one bell's partials surge, and more than any does nearby. At
// the page's first volume, its force is 0.045 or more, and the piano's overtones reach 0.033.
export function strikes([left, right], faintest = 0.039) {
  const mono = left.map((sample, at) => sample + right[at])
  const bells = scale.map(hertz => partials.map(ratio => totals(mono, hertz * ratio)))
  const moments = Array.from({ length: (mono.length / sampleRate) * perSecond }, (_, at) => {
    const forces = bells.map(bell => {
      return bell.reduce((product, phases) => product * surge(phases, at), 1) ** (1 / bell.length)
    })
    const force = Math.max(...forces)
    return { time: at / perSecond, bell: 1 + forces.indexOf(force), force }
  })

  const surges = moments.filter(({ force }, at) => {
    const nearby = moments.slice(Math.max(at - shortestGap, 0), at + shortestGap + 1)
    return force > faintest && nearby.every(other => other.force <= force)
  })
  return surges.filter(sound => !surges.some(strike => isEcho(sound, strike)))
}

function isEcho(sound, strike) {
  const delay = sound.time - strike.time
  const isSoonAfter = 0 < delay && delay < echoTime
  return isSoonAfter && sound.bell === strike.bell && sound.force < strike.force / 2
}

// How much of one frequency there is between two times.
export function level([left], hertz, from, to) {
  const [across, up] = totals(left.subarray(from * sampleRate, to * sampleRate), hertz)
  return Math.hypot(across.at(-1), up.at(-1)) / ((to - from) * sampleRate)
}

// The loudest sample between two times.
export function peak(tracks, from = 0, to = Infinity) {
  const stretches = tracks.map(track => track.subarray(from * sampleRate, to * sampleRate))
  return Math.max(...stretches.map(part => part.reduce((top, x) => Math.max(top, Math.abs(x)), 0)))
}
