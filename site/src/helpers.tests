// A simulated player, for the tests of whole nights.
import ./memory { Memory }
import ./night { Night }
import ./tune { Note, Step }

pub const lullaby: List<Note> = [:mi, :sol, :mi, :re, :do]

pub fn first_night() -> Night { Night(1, [Memory(); 6]) }

pub fn pass_time(edit night: Night, ticks: Int) {
  for _ in 0..ticks { night.tick() }
}

pub fn play_slowly(edit night: Night, notes: [Note]) {
  for note in notes {
    night.play(note)
    pass_time(edit night, 9)
  }
}

// A note that someone who's fidgeting wouldn't expect now.
fn surprise_for(night: Night) -> Note? {
  fidgeter = try night.litter.first_where(youngster => youngster.is_fidgeting())
  from = try night.last_note
  Note.all.min_by(to => fidgeter.memory.strength(Step { from, to }))
}

// Plays as the page advises, for up to five minutes: the tune, with a surprise when one is needed.
pub fn play_to_the_end(edit night: Night, tune: [Note]) {
  var at = 0
  while not night.is_won() and night.ticks < 3000 {
    if surprise_for(night) is some(note) {
      play_slowly(edit night, [note])
      if tune.find(note) is some(place) { at = place + 1 }
    } else {
      play_slowly(edit night, [tune[at % tune.size]])
      at += 1
    }
  }
}
