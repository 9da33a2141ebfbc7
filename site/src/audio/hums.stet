// Begins and ends each hum, so that a youngster who's asleep is never heard. A hum would stop by
// itself, but only on the audio clock, and that can stand still while the night goes on. So:
//
// - When its time is up, `end_on_time` stops it by a timer on the page's clock.
// - When the whole device has stalled, a tick can come before that timer, so `end_overdue` stops it
//   before each tick.
// - When the browser suspends sound, `drop_if_suspended` stops it, or the rest would come later.
// - When listening ends in the songbook, `hush_book` stops it.
//
// If one of the first three cuts a hum off, `clear_room` gets rid of what's left of it.
import browser
import ../cast { Who }
import ../metronome { PageTime, now, tick_length }
import ../tune { Note }
import ../youngster { beat }
import ./instruments { hum_fade_seconds }
import ./rooms

// A hum is a tick shorter than its beat, so it's over before its singer can fall asleep.
const hum_ms = (beat - 1) * tick_length

// A hum that began any later than this could be heard within half a second of the next.
const most_late_ms = 300

// A hum that's under way. `end` is by the audio clock, and `ends_at` is by the page's.
data Humming { node: AudioNode, end: F64, ends_at: PageTime }

var under_way: List<Humming> = []

// One moment, by both clocks.
data Reading { audio: F64, page: PageTime }

// The audio clock is read first, so that a stall between the two can only shorten a hum.
fn read_clocks(context: AudioContext) -> Reading {
  audio = context.current_time
  Reading { audio, page: now() }
}

pub fn begin_in_burrow(who: Who, note: Note, starts_at: PageTime) {
  room = rooms.audible() else return
  time = read_clocks(room.context)
  if time.page - starts_at > most_late_ms { return }
  begin(who, note, room.input, time, starts_at + hum_ms)
}

// It waits for sound as its chime does, or a song's first note could go unhummed.
pub fn begin_in_book(who: Who, note: Note) {
  room = rooms.current else return
  time = read_clocks(room.context)
  begin(who, note, room.chorus, time, time.page + hum_ms)
}

fn begin(who: Who, note: Note, way_in: GainNode, time: Reading, ends_at: PageTime) {
  end = time.audio + F64(ends_at - time.page) / 1000.0
  node = instruments.sing(who, note, way_in, time.audio, end)
  end_on_time(Humming { node, end, ends_at })
}

action end_on_time(hum: Humming) {
  overlap if running

  @under_way.push(hum)
  await sleep(Duration.from_ms(max(hum.ends_at - now(), 0)))
  end_hums(hum.ends_at)
}

pub fn end_overdue() { end_hums(now()) }

// Ends those that should be over by this time.
fn end_hums(time: PageTime) {
  over = @under_way.filter(hum => hum.ends_at <= time)
  if over.is_empty() { return }
  @under_way.retain(hum => hum.ends_at > time)
  for hum in over { hum.node.disconnect() }

  // The two clocks always differ a little, so it's only a stall if a hum hasn't begun to fade.
  has_stalled = over.any(hum => hum.node.context.current_time < hum.end - hum_fade_seconds)
  if has_stalled or rooms.audible() is none { clear_room() }
}

task watch_for_suspension {
  run while rooms.current is some(room)

  loop {
    _ = await room.context.next_statechange()
    drop_if_suspended()
  }
}

// The burrow begins no hum during a suspension, so this clears the room just once. That spares the
// chime of a key that asks for sound as it's pressed, and again as it's let go.
pub fn drop_if_suspended() {
  if not @under_way.is_empty() and rooms.audible() is none { clear_room() }
}

pub fn hush_book() { rooms.replace_chorus() }

// The echo and the limiter both hold some of a hum that was cut off, so they're replaced too.
fn clear_room() {
  rooms.rebuild()
  @under_way = []
}
