// What lies between the instruments and the loudspeaker: the burrow's echo, a limiter and a volume.
import browser
import random

const echo_seconds = 1.4

// Whatever is connected to `input` is heard as if in the burrow. What's connected to `chorus` has
// no echo, so that nothing is left of it once it's hushed.
pub data Room {
  context: AudioContext,
  input: GainNode,
  chorus: GainNode,
  limiter: DynamicsCompressorNode,
  output: GainNode,
  echo_of_click: AudioBuffer,
}

// This is none until the first press, and always in a browser with no Web Audio.
pub var current: Room? = none

pub fn build_first() {
  if @current is not none or not window.supports("AudioContext") { return }
  context = AudioContext()
  @current = build(context, fading_noise(context))
}

// Nothing that was in the old room is heard again, not even its echo.
pub fn rebuild() {
  room = @current else return
  room.output.disconnect()
  @current = build(room.context, room.echo_of_click)
}

// Fades out whatever is connected to `chorus`. The next song may begin at once, so it gets a way in
// of its own.
pub fn replace_chorus() {
  room = @current else return
  fade(room.chorus, 0.0)
  @current = Room { ..room, chorus: way_into(room.limiter) }
}

// While the browser has sound suspended, its clock stands still and the night goes on. Whatever was
// begun then would be heard all at once when sound came back, even if its singer had dropped off.
pub fn audible() -> Room? {
  room = try @current
  if room.context.state == :running { room } else { none }
}

// A short fade avoids a click, but on a stopped clock it would be heard when sound came back.
pub fn fade(node: GainNode, volume: F64) {
  seconds = if audible() is none { 0.0 } else { 0.01 }
  node.gain.set_target_at_time(volume, node.context.current_time, seconds)
}

// A request that the browser doesn't allow yet is never answered, so the next one replaces it.
pub action resume() {
  restart if running

  room = @current else return
  if room.context.state != :running {
    _ = await room.context.resume() catch _ { return }
  }
}

fn build(context: AudioContext, echo_of_click: AudioBuffer) -> Room {
  limiter = DynamicsCompressorNode(context, threshold: -9, knee: 0, ratio: 20, attack: 0.001)
  input = way_into(limiter)
  echo = ConvolverNode(context, buffer: echo_of_click)
  echo_volume = GainNode(context, gain: 0.45)
  output = GainNode(context)
  input.connect(echo)
  echo.connect(echo_volume)
  echo_volume.connect(limiter)
  limiter.connect(output)
  output.connect(context.destination)
  Room { context, input, chorus: way_into(limiter), limiter, output, echo_of_click }
}

// The limiter makes quiet sounds louder, which this allows for.
fn way_into(limiter: DynamicsCompressorNode) -> GainNode {
  way_in = GainNode(limiter.context, gain: 0.6)
  way_in.connect(limiter)
  way_in
}

// A room's echo of a single click is a hiss that dies away.
fn fading_noise(context: AudioContext) -> AudioBuffer {
  length = (context.sample_rate * echo_seconds).to_int_clamped(1, 1_000_000)
  buffer = AudioBuffer(length: length, number_of_channels: 2, sample_rate: context.sample_rate)
  var rng = random.new(1)
  for channel in 0..2 {
    samples = List.filled_by(length, at => {
      left = 1.0 - F64(at) / F64(length)
      F32((rng.float() * 2.0 - 1.0) * left * left * left)
    })

    buffer.copy_to_channel(Float32Array(samples), channel)
  }

  buffer
}
