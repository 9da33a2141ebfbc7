// Everything that the page can be heard to do. The tests listen in here.
import ./cast { Who }
import ./tune { Note }

pub port Speaker {
  // A browser only allows sound after a press, so this is called during one.
  switch_on()
  chime(note: Note)
  hum(who: Who, note: Note)
  chirp()
}
