// Who hums along when the songbook plays a song. It only reads the night, so nobody hears a thing.
import ./cast { Who }
import ./diary { Diary }
import ./night { Night }
import ./singing
import ./song { Song }
import ./tune { Note, Step, Turn }

// Those who hum the note at this place in the song, in the nests' order. No sleeper is among
// them, so a night that's won stays quiet.
pub fn voices(night: Night, diary: Diary, song: Song, place: Size) -> List<Who> {
  require place < song.notes.size
  claim every who: Who {
    result.has(who)
      == (diary.progress(song) is :by_heart(_)
        and night.number >= who.finds_voice
        and night.youngster(who).is_awake()
        and is_familiar(night, who, song.notes, place))
  }

  claim every at in 1..result.size { Int(result[at - 1]) < Int(result[at]) }

  if diary.progress(song) is not :by_heart(_) { return [] }

  // The song is a phrase of its own, so it doesn't go on from the burrow's latest note.
  turn = Turn {
    from: if place == 0 { none } else { song.notes[place - 1] },
    note: song.notes[place],
  }

  Who.all.filter(who => {
    youngster = night.youngster(who)
    youngster.is_awake() and singing.has_voice(youngster, night.number) and youngster.knows(turn)
  })
}

// It has heard the step to this note or, if it's the first, a step that begins with it.
spec fn is_familiar(night: Night, who: Who, notes: [Note], place: Int) -> Bool {
  memory = night.youngster(who).memory
  if place > 0 {
    return memory.has_heard(Step { from: notes[place - 1], to: notes[place] })
  }

  any to: Note { memory.has_heard(Step { from: notes[0], to }) }
}
