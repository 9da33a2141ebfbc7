// A simulated player, who plays whole nights on the rules alone. For the page, see driving.tests.
import ./marks { has_star }
import ./memory { Memory }
import ./night { Night }
import ./tune { Note, Step }

pub const lullaby: List<Note> = [:mi, :sol, :mi, :re, :do]

pub const blank_memories = [Memory(); 6]

pub fn first_night() -> Night { Night(1, blank_memories) }

pub fn pass_time(edit night: Night, ticks: Int) {
  for _ in 0..ticks { _ = night.tick() }
}

pub fn play_slowly(edit night: Night, notes: [Note]) {
  for note in notes {
    _ = night.play(note)
    pass_time(edit night, 9)
  }
}

// A note that someone who's fidgeting wouldn't expect now.
pub fn surprise_for(night: Night) -> Note? {
  fidgeter = try night.litter.first_where(youngster => youngster.is_fidgeting())
  from = try night.last_note
  Note.all.min_by(to => fidgeter.memory.strength(Step { from, to }))
}

// Plays the tune for up to five minutes. It doesn't go by the keys' marks: when someone fidgets, it
// looks in that youngster's memory for a surprise, and takes up the tune from there.
pub fn play_to_the_end(edit night: Night, tune: [Note]) {
  var at = 0
  while not night.is_won() and night.ticks < 3000 {
    if surprise_for(night) is some(note) {
      play_slowly(edit night, [note])
      if tune.find(note) is some(place) { at = place + 1 }
    } else {
      play_slowly(edit night, [tune[at % tune.size]])
      at += 1
    }
  }
}

// To follow a tune is to play its next key, unless only other keys have a star, and then the lowest
// of those. `starred` runs from low to high.
pub fn minding_stars(next: Note, starred: [Note]) -> Note {
  if starred.has(next) { next } else { starred.first() else next }
}

pub fn key_for(next: Note, night: Night) -> Note {
  minding_stars(next, Note.all.filter(note => has_star(note, night)))
}

pub fn key_to_follow(night: Night) -> Note {
  key_for(night.due_note() else panic("no note is due"), night)
}

pub fn follow_to_the_end(edit night: Night) {
  while not night.is_won() {
    expect night.ticks < 3000
    play_slowly(edit night, [key_to_follow(night)])
  }
}

pub fn night_after(night: Night) -> Night {
  var memories = blank_memories
  for place, youngster in night.litter { memories[place] = youngster.memory }
  Night(night.number + 1, memories)
}

// Dusk on a later night, when every night before it has been won with this tune.
pub fn dusk_of(number: Int, tune: [Note] = lullaby) -> Night {
  var night = first_night()
  while night.number < number {
    play_to_the_end(edit night, tune)
    expect night.is_won()
    night = night_after(night)
  }

  night
}
