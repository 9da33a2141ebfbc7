// The songbook's own sound. It goes straight to the speaker, so the litter never hears it.
import ./game
import ./speaker { Speaker }
import ./tune { Note }

const pace = 900ms

// This is called during a press, which is when a browser allows sound.
pub fn chime(note: Note) {
  Speaker.switch_on()
  if not game.is_muted { Speaker.chime(note) }
}

// Only the first note comes with a press. If the browser has since suspended sound, the others are
// left out, or they'd all be heard at once when it came back.
pub fn play(notes: List<Note>) {
  for place, note in notes {
    if place == 0 or Speaker.is_audible() { chime(note) }
    await sleep(pace)
  }
}
