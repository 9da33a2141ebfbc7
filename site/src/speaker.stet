// Everything that the page can be heard to do. The tests listen in here.
import ./cast { Who }
import ./metronome { PageTime }
import ./night { Sound }
import ./tune { Note }

pub port Speaker {
  // A browser only allows sound after a press, so this is called during one.
  switch_on()

  // This is false until then, and while the browser has sound suspended.
  is_audible() -> Bool

  // Muting silences whatever has already begun.
  set_muted(is_muted: Bool)
  chime(note: Note)

  // A hum that can't begin until after `starts_at` still ends on time, and one that's very late is
  // left out.
  hum(who: Who, note: Note, starts_at: PageTime)

  // If the whole device has stalled, there may be some left of a hum that should be over.
  end_overdue_hums()

  // A hum in the songbook, which sounds with the chime before it. `hush` cuts any such hums short.
  hum_along(who: Who, note: Note)
  hush()
  chirp()
}

// The music box plays the player's notes, and each voice hums once.
pub fn sound_out(sound: Sound, starts_at: PageTime) {
  claim Speaker.chime.calls.map(call => call.args.note)
    == if sound.is_played { [sound.turn.note] } else { [] }
  claim Speaker.hum.calls.map(call => call.args.who) == sound.voices
  claim before Speaker.hum(who, note, _) { sound.voices.has(who) and note == sound.turn.note }

  if sound.is_played { Speaker.chime(sound.turn.note) }
  for who in sound.voices { Speaker.hum(who, sound.turn.note, starts_at) }
}
