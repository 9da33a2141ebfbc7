// The songbook's own sound. It goes straight to the speaker, so the litter never hears it.
import ./cast { Who }
import ./chorus
import ./game
import ./shelf
import ./song { Song }
import ./speaker { Speaker }
import ./tune { Note }

const pace = 900ms

// Those who are humming along with the song's latest note, whether or not there's sound.
pub var singers: List<Who> = []

// This is called during a press, which is when a browser allows sound.
pub fn chime(note: Note) {
  Speaker.switch_on()
  if not game.is_muted { Speaker.chime(note) }
}

// However a song ends, its hums end with it. Once the book has closed, a singer can be asleep at
// the very next tick.
unique type Performance {} cleanup end_performance()

fn end_performance() {
  @singers = []
  Speaker.hush()
}

pub fn play(song: Song) {
  _performance = Performance {}
  for place in 0..song.notes.size {
    play_note(song, place)
    await sleep(pace)
  }
}

fn play_note(song: Song, place: Size) {
  note = song.notes[place]
  @singers = chorus.voices(game.tonight, shelf.latest, song, place)

  // Only the first note comes with a press. If the browser has since suspended sound, the others
  // are left out, or they'd all be heard at once when it came back.
  if place > 0 and not Speaker.is_audible() { return }
  chime(note)
  if game.is_muted { return }
  for who in @singers { Speaker.hum_along(who, note) }
}
