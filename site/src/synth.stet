// Makes the music box, the six voices and the crickets out of oscillators.
import browser
import random
import ./cast { Who }
import ./metronome { PageTime, now, tick_length }
import ./speaker { Speaker }
import ./tune { Note }
import ./youngster { beat }

// A hum is a tick shorter than its beat, so it's over before its singer can fall asleep.
const hum_ms = (beat - 1) * tick_length

// A hum that began any later than this could be heard within half a second of the next.
const most_late_ms = 300

const hum_fade_seconds = 0.2
const echo_seconds = 1.4

// `octave` multiplies the pitch. `warmth` is the strength of the overtones, `quiver` is the depth
// of the vibrato in cents, and `lateness` keeps a chorus from sounding like a single organ pipe.
data Voice { octave: F64, warmth: F64, quiver: F64, lateness: F64, volume: F64 }

table voice(who: Who) -> Voice {
  :moss    => Voice { octave: 1.0, warmth: 0.25, quiver: 6.0, lateness: 0.07, volume: 0.15 }
  :pip     => Voice { octave: 2.0, warmth: 0.3, quiver: 12.0, lateness: 0.0, volume: 0.08 }
  :clover  => Voice { octave: 1.0, warmth: 0.5, quiver: 20.0, lateness: 0.01, volume: 0.13 }
  :thimble => Voice { octave: 2.0, warmth: 0.05, quiver: 28.0, lateness: 0.05, volume: 0.07 }
  :bramble => Voice { octave: 1.0, warmth: 0.95, quiver: 9.0, lateness: 0.03, volume: 0.15 }
  :wren    => Voice { octave: 2.0, warmth: 0.15, quiver: 16.0, lateness: 0.02, volume: 0.08 }
}

// Whatever is connected to `input` is heard as if in the burrow. What's connected to `chorus` has
// no echo, so that nothing is left of it once it's hushed.
data Room {
  context: AudioContext,
  input: GainNode,
  chorus: GainNode,
  limiter: DynamicsCompressorNode,
  output: GainNode,
  echo_of_click: AudioBuffer,
}

var room: Room? = none

// A hum that's under way. `end` is by the audio clock, and `ends_at` is by the page's.
data Humming { node: AudioNode, end: F64, ends_at: PageTime }

var hums: List<Humming> = []

pub data Synth {}

pub Synth is Speaker {
  fn switch_on(self) {
    if synth.room is none and window.supports("AudioContext") {
      context = AudioContext()
      synth.room = build_room(context, fading_noise(context))
    }

    // The browser may not have announced a suspension yet.
    drop_hums_if_suspended()
    resume()
  }

  fn is_audible(self) -> Bool { audible_room() is not none }

  fn set_muted(self, is_muted: Bool) {
    open = synth.room else return
    fade(open.output, if is_muted { 0.0 } else { 1.0 })
  }

  // A chime comes with a press, which has just asked for sound, so it's worth waiting for that.
  fn chime(self, note: Note) {
    open = synth.room else return

    // The last overtone is out of tune with the rest, as a metal tine's is.
    for (ratio, volume, seconds) in [
      (1.0, 0.2, 2.4), (2.0, 0.14, 1.8), (4.0, 0.025, 0.7), (10.8, 0.008, 0.15),
    ] {
      strike(open, note.hertz * ratio, volume, seconds)
    }
  }

  fn hum(self, who: Who, note: Note, starts_at: PageTime) {
    open = audible_room() else return
    if sing(who, note, open.input, starts_at) is some(hum) { end_on_time(hum) }
  }

  fn end_overdue_hums(self) { end_hums(now()) }

  // It waits for sound as its chime does, or a song's first note could go unhummed.
  fn hum_along(self, who: Who, note: Note) {
    open = synth.room else return
    if sing(who, note, open.chorus, now()) is some(hum) { end_on_time(hum) }
  }

  // The next song may begin at once, so it gets a way in of its own.
  fn hush(self) {
    open = synth.room else return
    fade(open.chorus, 0.0)
    synth.room = Room { ..open, chorus: way_into(open.limiter) }
  }

  fn chirp(self) {
    open = audible_room() else return
    for pulse in 0..4 { strike(open, 4100.0, 0.012, 0.09, delay: F64(pulse) * 0.07) }
  }
}

// While the browser has sound suspended, its clock stands still and the night goes on. Whatever was
// begun then would be heard all at once when sound came back, even if its singer had dropped off.
fn audible_room() -> Room? {
  open = try @room
  if open.context.state == :running { open } else { none }
}

// A short fade avoids a click, but on a stopped clock it would be heard when sound came back.
fn fade(node: GainNode, volume: F64) {
  seconds = if audible_room() is none { 0.0 } else { 0.01 }
  node.gain.set_target_at_time(volume, node.context.current_time, seconds)
}

// A hum is ended by the page's clock, as the audio clock can stop while the night goes on.
action end_on_time(hum: Humming) {
  overlap if running

  @hums.push(hum)
  await sleep(Duration.from_ms(max(hum.ends_at - now(), 0)))
  end_hums(hum.ends_at)
}

// Ends those that should be over by this time.
fn end_hums(time: PageTime) {
  over = @hums.filter(hum => hum.ends_at <= time)
  if over.is_empty() { return }
  @hums.retain(hum => hum.ends_at > time)
  for hum in over { hum.node.disconnect() }

  // The two clocks always differ a little, so it's only a stall if a hum hasn't begun to fade.
  has_stalled = over.any(hum => hum.node.context.current_time < hum.end - hum_fade_seconds)
  if has_stalled or audible_room() is none { clear_room() }
}

task watch_for_suspension {
  run while @room is some(open)

  loop {
    _ = await open.context.next_statechange()
    drop_hums_if_suspended()
  }
}

// The burrow begins no hum during a suspension, so this clears the room just once. That spares the
// chime of a key that asks for sound as it's pressed, and again as it's let go.
fn drop_hums_if_suspended() {
  if not @hums.is_empty() and audible_room() is none { clear_room() }
}

// The echo and the limiter both hold some of a hum that was cut off, so they're replaced too.
fn clear_room() {
  open = @room else return
  open.output.disconnect()
  @room = build_room(open.context, open.echo_of_click)
  @hums = []
}

// A request that the browser doesn't allow yet is never answered, so the next one replaces it.
action resume() {
  restart if running

  open = @room else return
  if open.context.state != :running {
    _ = await open.context.resume() catch _ { return }
  }
}

fn build_room(context: AudioContext, echo_of_click: AudioBuffer) -> Room {
  limiter = DynamicsCompressorNode(context, threshold: -9, knee: 0, ratio: 20, attack: 0.001)
  input = way_into(limiter)
  echo = ConvolverNode(context, buffer: echo_of_click)
  echo_volume = GainNode(context, gain: 0.45)
  output = GainNode(context)
  input.connect(echo)
  echo.connect(echo_volume)
  echo_volume.connect(limiter)
  limiter.connect(output)
  output.connect(context.destination)
  Room { context, input, chorus: way_into(limiter), limiter, output, echo_of_click }
}

// The limiter makes quiet sounds louder, which this allows for.
fn way_into(limiter: DynamicsCompressorNode) -> GainNode {
  way_in = GainNode(limiter.context, gain: 0.6)
  way_in.connect(limiter)
  way_in
}

// A room's echo of a single click is a hiss that dies away.
fn fading_noise(context: AudioContext) -> AudioBuffer {
  length = (context.sample_rate * echo_seconds).to_int_clamped(1, 1_000_000)
  buffer = AudioBuffer(length: length, number_of_channels: 2, sample_rate: context.sample_rate)
  var rng = random.new(1)
  for channel in 0..2 {
    samples = List.filled_by(length, at => {
      left = 1.0 - F64(at) / F64(length)
      F32((rng.float() * 2.0 - 1.0) * left * left * left)
    })

    buffer.copy_to_channel(Float32Array(samples), channel)
  }

  buffer
}

fn strike(open: Room, hertz: F64, volume: F64, seconds: F64, delay: F64 = 0.0) {
  start = open.context.current_time + delay
  tone = OscillatorNode(open.context, frequency: hertz)
  envelope = GainNode(open.context, gain: 0)
  envelope.gain.set_value_at_time(0, start)
  envelope.gain.linear_ramp_to_value_at_time(volume, start + 0.006)
  envelope.gain.exponential_ramp_to_value_at_time(0.0001, start + seconds)
  tone.connect(envelope)
  envelope.connect(open.input)
  tone.start(start)
  tone.stop(start + seconds)
}

fn sing(who: Who, note: Note, way_in: GainNode, starts_at: PageTime) -> Humming? {
  (context, singer) = (way_in.context, voice(who))

  // The audio clock is read first, so that a stall between the two can only shorten the hum.
  audio_now = context.current_time
  late_ms = now() - starts_at
  if late_ms > most_late_ms { return none }
  start = audio_now + singer.lateness
  end = audio_now + F64(hum_ms - late_ms) / 1000.0
  tone = throat(context, singer, note, start, end)
  envelope = GainNode(context, gain: 0)
  envelope.gain.set_value_at_time(0, start)
  envelope.gain.linear_ramp_to_value_at_time(singer.volume, start + 0.12)
  envelope.gain.linear_ramp_to_value_at_time(singer.volume * 0.8, end - hum_fade_seconds)
  envelope.gain.linear_ramp_to_value_at_time(0, end)
  place = StereoPannerNode(context, pan: (F64(Int(who)) - 2.5) * 0.28)
  tone.connect(envelope)
  envelope.connect(place)
  place.connect(way_in)
  Humming { node: place, end, ends_at: starts_at + hum_ms }
}

// A small singer slides up to the note, and begins to quiver once it's there.
fn throat(
  context: BaseAudioContext,
  singer: Voice,
  note: Note,
  start: F64,
  end: F64,
) -> OscillatorNode {
  overtones = [0.0, 1.0, singer.warmth * 0.6, singer.warmth * 0.3, singer.warmth * 0.1]
  wave = PeriodicWave(context, real: [0.0; 5], imag: overtones)
  tone = OscillatorNode(context, frequency: note.hertz * singer.octave, periodic_wave: wave)
  tone.detune.set_value_at_time(-70, start)
  tone.detune.linear_ramp_to_value_at_time(0, start + 0.1)

  vibrato = OscillatorNode(context, frequency: 4.5 + singer.quiver / 15.0)
  depth = GainNode(context, gain: 0)
  depth.gain.set_value_at_time(0, start)
  depth.gain.linear_ramp_to_value_at_time(singer.quiver, start + 0.45)
  vibrato.connect(depth)
  depth.connect(tone.detune)
  for oscillator in [tone, vibrato] {
    oscillator.start(start)
    oscillator.stop(end)
  }

  tone
}
