// The songbook's own sound. It goes straight to the speaker, so the litter never hears it.
import ./cast { Who }
import ./chorus
import ./game
import ./muting
import ./night { Night }
import ./shelf
import ./song { Song }
import ./speaker { Speaker }
import ./tune { Note }

const pace = 900ms

// Those who are humming along with the song's latest note, whether or not there's sound.
pub var singers: List<Who> = []

// This is called during a press, which is when a browser allows sound.
pub fn chime(note: Note) {
  Speaker.switch_on()
  if not muting.is_muted { Speaker.chime(note) }
}

// However a song ends, its hums end with it. Once the book has closed, a singer can be asleep at
// the very next tick.
unique type Performance {} cleanup end_performance()

fn end_performance() {
  @singers = []
  Speaker.hush()
}

pub fn play(song: Song) {
  // Listening plays no note in the burrow, lets no time pass there, and saves nothing.
  claim never uses Night.play
  claim never uses Night.tick
  claim never uses Storage.set

  _performance = Performance {}
  for place in 0..song.notes.size {
    play_note(song, place)
    await sleep(pace)
  }
}

fn play_note(song: Song, place: Size) {
  proved require place < song.notes.size

  // The voices are those that the rules chose for this note, from the night as it was when the note
  // began.
  claim before Speaker.hum_along(who, note) {
    chorus.voices(old game.tonight, old shelf.latest, song, place).has(who)
      and note == song.notes[place]
  }

  note = song.notes[place]
  voices = chorus.voices(game.tonight, shelf.latest, song, place)
  @singers = voices

  // Only the first note comes with a press. If the browser has since suspended sound, the others
  // are left out, or they'd all be heard at once when it came back.
  if place > 0 and not Speaker.is_audible() { return }
  chime(note)
  if muting.is_muted { return }
  for who in voices { Speaker.hum_along(who, note) }
}
