// Makes the music box, the crickets and the six voices out of oscillators. Each plays into
// `way_in`, and any time is in seconds on the audio clock.
import browser
import ../cast { Who }
import ../tune { Note }

pub const hum_fade_seconds = 0.2

pub fn chime(note: Note, way_in: GainNode) {
  // The last overtone is out of tune with the rest, as a metal tine's is.
  for (ratio, volume, seconds) in [
    (1.0, 0.2, 2.4), (2.0, 0.14, 1.8), (4.0, 0.025, 0.7), (10.8, 0.008, 0.15),
  ] {
    strike(way_in, note.hertz * ratio, volume, seconds)
  }
}

pub fn chirp(way_in: GainNode) {
  for pulse in 0..4 {
    strike(way_in, 4100.0, 0.012, 0.09, delay: F64(pulse) * 0.07)
  }
}

fn strike(way_in: GainNode, hertz: F64, volume: F64, seconds: F64, delay: F64 = 0.0) {
  start = way_in.context.current_time + delay
  tone = OscillatorNode(way_in.context, frequency: hertz)
  envelope = GainNode(way_in.context, gain: 0)
  envelope.gain.set_value_at_time(0, start)
  envelope.gain.linear_ramp_to_value_at_time(volume, start + 0.006)
  envelope.gain.exponential_ramp_to_value_at_time(0.0001, start + seconds)
  tone.connect(envelope)
  envelope.connect(way_in)
  tone.start(start)
  tone.stop(start + seconds)
}

// `octave` multiplies the pitch. `warmth` is the strength of the overtones, `quiver` is the depth
// of the vibrato in cents, and `delay` keeps a chorus from sounding like a single organ pipe.
data Voice { octave: F64, warmth: F64, quiver: F64, delay: F64, volume: F64 }

table voice(who: Who) -> Voice {
  :moss    => Voice { octave: 1.0, warmth: 0.25, quiver: 6.0, delay: 0.07, volume: 0.15 }
  :pip     => Voice { octave: 2.0, warmth: 0.3, quiver: 12.0, delay: 0.0, volume: 0.08 }
  :clover  => Voice { octave: 1.0, warmth: 0.5, quiver: 20.0, delay: 0.01, volume: 0.13 }
  :thimble => Voice { octave: 2.0, warmth: 0.05, quiver: 28.0, delay: 0.05, volume: 0.07 }
  :bramble => Voice { octave: 1.0, warmth: 0.95, quiver: 9.0, delay: 0.03, volume: 0.15 }
  :wren    => Voice { octave: 2.0, warmth: 0.15, quiver: 16.0, delay: 0.02, volume: 0.08 }
}

// Returns the voice's last node, by which it can be cut off.
pub fn sing(who: Who, note: Note, way_in: GainNode, cue: F64, end: F64) -> AudioNode {
  (context, singer) = (way_in.context, voice(who))
  start = cue + singer.delay
  tone = throat(context, singer, note, start, end)
  envelope = GainNode(context, gain: 0)
  envelope.gain.set_value_at_time(0, start)
  envelope.gain.linear_ramp_to_value_at_time(singer.volume, start + 0.12)
  envelope.gain.linear_ramp_to_value_at_time(singer.volume * 0.8, end - hum_fade_seconds)
  envelope.gain.linear_ramp_to_value_at_time(0, end)

  // The nests are spread from left to right. test/support/probe.js tells the singers apart by this.
  place = StereoPannerNode(context, pan: (F64(Int(who)) - 2.5) * 0.28)
  tone.connect(envelope)
  envelope.connect(place)
  place.connect(way_in)
  place
}

// A small singer slides up to the note, and begins to quiver once it's there.
fn throat(
  context: BaseAudioContext,
  singer: Voice,
  note: Note,
  start: F64,
  end: F64,
) -> OscillatorNode {
  overtones = [0.0, 1.0, singer.warmth * 0.6, singer.warmth * 0.3, singer.warmth * 0.1]
  wave = PeriodicWave(context, real: [0.0; 5], imag: overtones)
  tone = OscillatorNode(context, frequency: note.hertz * singer.octave, periodic_wave: wave)
  tone.detune.set_value_at_time(-70, start)
  tone.detune.linear_ramp_to_value_at_time(0, start + 0.1)

  vibrato = OscillatorNode(context, frequency: 4.5 + singer.quiver / 15.0)
  depth = GainNode(context, gain: 0)
  depth.gain.set_value_at_time(0, start)
  depth.gain.linear_ramp_to_value_at_time(singer.quiver, start + 0.45)
  vibrato.connect(depth)
  depth.connect(tone.detune)
  for oscillator in [tone, vibrato] {
    oscillator.start(start)
    oscillator.stop(end)
  }

  tone
}
