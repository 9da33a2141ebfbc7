// The Speaker that's heard in a browser. In audio/, instruments.stet makes each sound, rooms.stet
// carries it to the loudspeaker, and hums.stet sees that no hum is heard from a sleeper.
import ./audio/hums
import ./audio/instruments
import ./audio/rooms
import ./cast { Who }
import ./metronome { PageTime }
import ./speaker { Speaker }
import ./tune { Note }

pub data Synth {}

pub Synth is Speaker {
  fn switch_on(self) {
    rooms.build_first()

    // The browser may not have announced a suspension yet.
    hums.drop_if_suspended()
    rooms.resume()
  }

  fn is_audible(self) -> Bool { rooms.audible() is not none }

  fn set_muted(self, is_muted: Bool) {
    room = rooms.current else return
    rooms.fade(room.output, if is_muted { 0.0 } else { 1.0 })
  }

  // A chime comes with a press, which has just asked for sound, so it's worth waiting for that.
  fn chime(self, note: Note) {
    room = rooms.current else return
    instruments.chime(note, room.input)
  }

  fn hum(self, who: Who, note: Note, starts_at: PageTime) {
    hums.begin_in_burrow(who, note, starts_at)
  }

  fn end_overdue_hums(self) { hums.end_overdue() }

  fn hum_along(self, who: Who, note: Note) { hums.begin_in_book(who, note) }

  fn hush(self) { hums.hush_book() }

  fn chirp(self) {
    room = rooms.audible() else return
    instruments.chirp(room.input)
  }
}
