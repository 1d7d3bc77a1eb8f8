// Plays the score through the browser. It's behind a port so that a test can listen.
import browser
import ../ringing/order { Bell, all_bells }
import ./score { Note }
import ./tones { Instrument }

// A note that isn't due yet is still sent if it would reach the ear this late.
const grace = 0.1

pub port Speaker {
  // A browser only allows sound if this is called during a click or a key press.
  wake()

  // Lines up notes that are still to come. `now` is the film's time.
  cue(notes: [Note], now: F64)

  // How long a sound takes to reach the ear, which matters with wireless headphones. Each note is
  // sent that much before it's due.
  latency() -> F64

  // Calls off the notes from the film's time `from`, apart from any that have been sent, and lets
  // the others ring out. Returns the time of the first that it called off.
  cancel(from: F64) -> F64?

  // `volume` is from 0 to 1.
  set_mix(volume: F64, forward: Bell?)
}

// Each bell has a channel of its own, and everything meets in the hall.
data Mixer {
  context: AudioContext,
  recordings: List<AudioBuffer>,
  channels: List<GainNode>,
  hall: GainNode,
  master: GainNode,
}

// `when` is by the sound card's clock.
data Cued { note: Note, when: F64, source: AudioBufferSourceNode }

var mixer: Mixer? = none

// Notes wait in the backlog until the sound card is running, and are dropped if that's too late.
var backlog: List<Note> = []
var cued: List<Cued> = []

// What to add to the film's time to get the sound card's.
var clock_offset: F64? = none

pub data WebAudio {}

pub WebAudio is Speaker {
  fn wake(self) { switch_on() }
  fn cue(self, notes: [Note], now: F64) { cue_notes(notes, now) }
  fn latency(self) -> F64 { output_latency() }
  fn cancel(self, from: F64) -> F64? { cancel_notes(from) }
  fn set_mix(self, volume: F64, forward: Bell?) { move_faders(volume, forward) }
}

fn switch_on() {
  if @mixer is none and window.supports("AudioContext") {
    @mixer = build_mixer(AudioContext(sample_rate: tones.sample_rate))
  }

  resume()
}

// If the browser refuses, the film is a truly silent one.
action resume() {
  overlap if running

  if @mixer is some(mixer) {
    await mixer.context.resume() catch _ {}
  }
}

fn build_mixer(context: AudioContext) -> Mixer {
  hall = GainNode(context, gain: 1.6)
  echo = ConvolverNode(context, buffer: record([tones.echo(1), tones.echo(2)]))
  echo_level = GainNode(context, gain: 0.5)
  limiter = DynamicsCompressorNode(context, threshold: -6, knee: 4, ratio: 12, attack: 0.002)
  master = GainNode(context)
  hall.connect(limiter)
  hall.connect(echo)
  echo.connect(echo_level)
  echo_level.connect(limiter)
  limiter.connect(master)
  master.connect(context.destination)

  var channels = List<GainNode>()
  for bell in all_bells {
    // A bell is heard from where its ringer stands.
    channel = GainNode(context)
    position = StereoPannerNode(context, pan: (F64(bell) - 3.5) * 0.22)
    channel.connect(position)
    position.connect(hall)
    channels.push(channel)
  }

  recordings = Instrument.all.map(instrument => record([instrument.samples()]))
  Mixer { context, recordings, channels, hall, master }
}

fn record(tracks: [List<F32>]) -> AudioBuffer {
  buffer = AudioBuffer(
    length: tracks[0].size,
    number_of_channels: tracks.size,
    sample_rate: tones.sample_rate,
  )
  for number, samples in tracks { buffer.copy_to_channel(Float32Array(samples), number) }
  buffer
}

fn cue_notes(notes: [Note], now: F64) {
  desk = @mixer else return
  is_running = desk.context.state == :running
  measured = desk.context.current_time - now - output_latency()

  // Once the two clocks have parted, the notes that are cued would come at the wrong time.
  if not is_running or (@clock_offset is some(last) and has_jumped(last, measured)) {
    take_back(desk.context.current_time)
  }

  @backlog.extend(notes)
  @backlog.retain(note => note.at >= now + max(output_latency() - grace, 0.0))
  if not is_running { return }

  offset = follow_clock(@clock_offset, measured)
  @clock_offset = offset

  @cued.retain(waiting => waiting.note.at >= now)
  for note in replace(edit @backlog, []) {
    when = max(note.at + offset, 0.0)
    @cued.push(Cued { note, when, source: desk.play(note, when) })
  }
}

// Returns the notes that the card hasn't begun to the backlog.
fn take_back(card_time: F64) {
  for waiting in replace(edit @cued, []) {
    if waiting.when >= card_time {
      waiting.source.stop()
      @backlog.push(waiting.note)
    }
  }

  @clock_offset = none
}

fn output_latency() -> F64 {
  desk = @mixer else return 0.0
  if desk.context.supports("outputLatency") { desk.context.output_latency } else { 0.0 }
}

// The sound card's clock moves in steps, and following each would make the striking uneven. So
// this drifts toward what was measured, unless one of the clocks has really jumped.
fn follow_clock(offset: F64?, measured: F64) -> F64 {
  last = offset else return measured
  if has_jumped(last, measured) { measured } else { last + (measured - last) * 0.02 }
}

fn has_jumped(offset: F64, measured: F64) -> Bool { (measured - offset).abs() > 0.2 }

expect follow_clock(none, 5.0) == 5.0 and follow_clock(4.0, 5.0) == 5.0
expect follow_clock(5.0, 5.02).is_near(5.0, 0.001)

fn Mixer.play(self, note: Note, when: F64) -> AudioBufferSourceNode {
  speed = tones.frequency(note.pitch) / tones.frequency(note.instrument.pitch)
  source =
    AudioBufferSourceNode(@context, buffer: @recordings[Int(note.instrument)], playback_rate: speed)
  level = GainNode(@context, gain: note.loudness)
  source.connect(level)
  level.connect(if note.bell is some(bell) { @channels[bell - 1] } else { @hall })
  source.start(when)
  if note.length is some(length) {
    level.gain.set_target_at_time(0, when + length, 0.05)
    source.stop(when + length + 0.4)
  }

  source
}

fn cancel_notes(from: F64) -> F64? {
  desk = try @mixer
  @cued.retain(waiting => waiting.note.at >= from)
  take_back(desk.context.current_time)

  // Even a note from before `from` has to go, since the next film's time starts again from 0.
  replace(edit @backlog, []).map(note => note.at).filter(at => at >= from).min()
}

fn move_faders(volume: F64, forward: Bell?) {
  desk = @mixer else return
  now = desk.context.current_time
  desk.master.gain.set_target_at_time(volume * volume, now, 0.03)
  for bell in all_bells {
    desk.channels[bell - 1].gain.set_target_at_time(channel_level(bell, forward), now, 0.08)
  }
}

fn channel_level(bell: Bell, forward: Bell?) -> F64 {
  if forward is none { 1.0 } else if forward == bell { 1.7 } else { 0.45 }
}

expect channel_level(2, 2) > channel_level(2, none) > channel_level(2, 3)
