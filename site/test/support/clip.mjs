// A stretch of recorded sound, and what can be measured of it.
export class Clip {
  constructor(sampleRate, channels) {
    this.sampleRate = sampleRate
    this.channels = channels
  }

  static decode({ sampleRate, channels }) {
    const samplesOf = text => new Float32Array(Uint8Array.from(Buffer.from(text, "base64")).buffer)
    return new Clip(sampleRate, channels.map(samplesOf))
  }

  // Times are in seconds from the start of this clip.
  cut(from, to = this.channels[0].length / this.sampleRate) {
    const [start, end] = [from, to].map(seconds => Math.round(seconds * this.sampleRate))
    if (start >= end || end > this.channels[0].length) throw new Error(`no tape at ${from}-${to} s`)
    return new Clip(this.sampleRate, this.channels.map(samples => samples.subarray(start, end)))
  }

  // What this clip has that the other, of the same length, doesn't.
  minus(other) {
    return new Clip(this.sampleRate, this.channels.map((samples, channel) =>
      samples.map((sample, at) => sample - other.channels[channel][at])))
  }

  // A loudspeaker distorts anything over 1.
  peak() {
    return Math.max(...this.channels.map(samples =>
      samples.reduce((most, sample) => Math.max(most, Math.abs(sample)), 0)))
  }

  // The root of the mean square.
  level() {
    const squares = this.channels.map(samples => samples.reduce((sum, it) => sum + it * it, 0))
    return Math.sqrt((squares[0] + squares[1]) / (2 * this.channels[0].length))
  }

  // The power at one frequency, by Goertzel's method, with the clip faded in and out.
  powerAt(hertz) {
    const pull = 2 * Math.cos(2 * Math.PI * hertz / this.sampleRate)
    this.faded ??= this.channels.map(samples =>
      samples.map((sample, at) => sample * Math.sin(Math.PI * at / samples.length) ** 2))
    let power = 0
    for (const samples of this.faded) {
      let last = 0, earlier = 0
      for (let at = 0; at < samples.length; at += 1) {
        const next = samples[at] + pull * last - earlier
        earlier = last
        last = next
      }

      power += last * last + earlier * earlier - pull * last * earlier
    }

    return power
  }

  // The strongest frequency from 110 Hz to 7 kHz, to the nearest ten cents.
  pitch() {
    let best = { hertz: 0, power: 0 }
    for (let cents = 0; cents <= 7200; cents += 10) {
      const hertz = 110 * 2 ** (cents / 1200), power = this.powerAt(hertz)
      if (power > best.power) best = { hertz, power }
    }

    return best.hertz
  }
}
