// Turns real time into the night's ticks, however seldom the page gets to run.
import browser
import ./cast { ticks_a_second }

// These are all in milliseconds.
pub const tick_length = 1000 / ticks_a_second

// A stall counts for this long, and the night waits out the rest of it.
const longest_stall = 2000

// Presses that are this far apart are never rushed.
const well_spaced_gap = 500

// A time on the clock that stamps the page's events, in milliseconds.
pub type PageTime = Int

fn page_time(stamp: F64) -> PageTime {
  stamp.floor().to_int() else panic("a time is a finite number")
}

pub fn now() -> PageTime { page_time(window.performance.now()) }

// A busy page only hears of a press some time after it's made.
pub data Press { made_at: PageTime, arrived_at: PageTime }

// Takes the `time_stamp` of the event that's being handled.
pub fn Press.new(stamp: F64) -> Press {
  arrived_at = now()
  Press { made_at: min(page_time(stamp), arrived_at), arrived_at }
}

pub type Metronome { pub readonly next_tick_at: PageTime, last_press: Press? = none }

pub fn Metronome.new(start: PageTime) -> Metronome {
  Metronome { next_tick_at: start + tick_length }
}

pub fn Metronome.last_tick_at(self) -> PageTime { @next_tick_at - tick_length }

// Returns the time of the next tick, if that has come by `time`.
pub fn Metronome.take_tick(edit self, time: PageTime) -> PageTime? {
  claim (result is none) == (time < old @next_tick_at)
  claim if result is none { identical(self, old self) }

  // The night never runs ahead of real time, and only falls behind it in a stall of over 2 s.
  claim if result is some(tick_at) {
    old @next_tick_at <= tick_at <= time and @next_tick_at == tick_at + 100
  }

  claim if result is some(tick_at) and tick_at != old @next_tick_at { time - tick_at == 2000 }
  claim @last_press == old @last_press

  if time < @next_tick_at { return none }
  tick_at = max(@next_tick_at, time - longest_stall)
  @next_tick_at = tick_at + tick_length
  tick_at
}

// Returns whether this press is well spaced from the last, and so known not to be rushed. The ticks
// can't always tell, since some may have been taken while the press was on its way.
pub fn Metronome.note_press(edit self, press: Press) -> Bool {
  claim result
    == (old @last_press is some(last)
      and (press.made_at >= last.made_at + 500 or press.arrived_at >= last.arrived_at + 500))
  claim @last_press == press and @next_tick_at == old @next_tick_at

  previous = replace(edit @last_press, press) else return false
  press.made_at - previous.made_at >= well_spaced_gap
    or press.arrived_at - previous.arrived_at >= well_spaced_gap
}
