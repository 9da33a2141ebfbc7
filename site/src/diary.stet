// What lasts from one night to the next, which is also what the browser saves.
import json { Json }
import ./cast { ticks_a_second }
import ./memory { Memory }
import ./night { Night }
import ./practice { Practice, Progress }
import ./song { Song }
import ./tune { Step }

// A night's song, and how far they had come with it by the end. The name outlasts its removal.
pub data Sung is Json { id: Text, name: Text, progress: Progress }

pub data Entry is Json {
  seconds: Size,
  notes_played: Size,
  notes_carried: Size,
  song: Sung? = none,
}

pub type Diary { pub readonly nights: List<Entry>, memories: [Memory; 6] }
  // No night is ever lost or rewritten, and the memories only change along with a new one.
  claim every method {
    identical(self, old self)
      or (@nights.size == old @nights.size + 1 and @nights[..@nights.size - 1] == old @nights)
  }

pub Diary is Json

pub fn Diary.new() -> Diary {
  claim every memory in result.memories {
    every step: Step { not memory.has_heard(step) }
  }

  Diary { nights: [], memories: [Memory(); 6] }
}

// A song is as far along as its latest night left it.
pub fn Diary.progress(self, song: Song) -> Progress {
  @nights.last_where(entry => entry.song?.id == song.id)?.song?.progress else :played(0)
}

pub fn Diary.next_night(self, song: Song? = none) -> Night {
  claim result.practice == song.map(it => Practice(it, @progress(it)))
  claim result.number == @nights.size + 1 and result.last_note is none
  claim result.memories_at_dusk == @memories
  claim every place, youngster in result.litter {
    youngster.is_awake() and not youngster.caught_last_note and youngster.memory == @memories[place]
  }

  Night(@nights.size + 1, @memories, practice: song.map(it => Practice(it, @progress(it))))
}

pub fn entry_for(night: Night) -> Entry {
  Entry {
    seconds: night.ticks / ticks_a_second,
    notes_played: night.notes_played,
    notes_carried: night.notes_carried,
    song: sung_on(night),
  }
}

fn sung_on(night: Night) -> Sung? {
  song = (try night.practice).song
  Sung { id: song.id, name: song.name, progress: try night.song_progress() }
}

// A night only counts if it's won, and only once, even if two tabs have played it. It also has to
// have begun with this diary's memories and progress, since a tab that was frozen may still have an
// old litter.
pub fn Diary.record(edit self, night: Night) {
  spec counts = night.number == old @nights.size + 1
    and night.memories_at_dusk == old @memories
    and (if night.practice is some(it) { it.progress_at_dusk == (old self).progress(it.song) })
    and every youngster in night.litter { youngster.is_asleep() }
  claim if not counts { identical(self, old self) }
  claim if counts { @nights == old @nights + [entry_for(night)] }
  claim if counts {
    every place, youngster in night.litter { @memories[place] == youngster.memory }
  }

  // No song comes to be by heart but the night's own, which they hummed through unaided.
  claim every song: Song {
    if @progress(song) is :by_heart(_) and (old self).progress(song) is not :by_heart(_) {
      counts and night.practice is some(it) and it.song.id == song.id and it.is_sung_unaided
    }
  }

  claim every song: Song {
    some(@progress(song))
      == if counts and night.practice?.song.id == song.id {
        night.song_progress()
      } else {
        some((old self).progress(song))
      }
  }

  is_next = night.number == @nights.size + 1 and night.memories_at_dusk == @memories
  if not is_next or not night.is_won() { return }
  if night.practice is some(it) and it.progress_at_dusk != @progress(it.song) { return }
  @nights.push(entry_for(night))
  for place, youngster in night.litter { @memories[place] = youngster.memory }
}
