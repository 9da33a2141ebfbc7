// What lasts from one night to the next, which is also what the browser saves.
import json { Json }
import ./cast { ticks_a_second }
import ./memory { Memory }
import ./night { Night }
import ./tune { Step }

pub data Entry is Json { seconds: Size, notes_played: Size, notes_carried: Size }

pub type Diary { pub readonly nights: List<Entry>, memories: [Memory; 6] }
  // No night is ever lost or rewritten, and the memories only change along with a new one.
  claim every method {
    identical(self, old self)
      or (@nights.size == old @nights.size + 1 and @nights[..@nights.size - 1] == old @nights)
  }

pub Diary is Json

pub fn Diary.new() -> Diary {
  claim every memory in result.memories {
    every step: Step { not memory.has_heard(step) }
  }

  Diary { nights: [], memories: [Memory(); 6] }
}

pub fn Diary.next_night(self) -> Night {
  claim result.number == @nights.size + 1 and result.last_note is none
  claim result.memories_at_dusk == @memories
  claim every place, youngster in result.litter {
    youngster.is_awake() and not youngster.caught_last_note and youngster.memory == @memories[place]
  }

  Night(@nights.size + 1, @memories)
}

pub fn entry_for(night: Night) -> Entry {
  Entry {
    seconds: night.ticks / ticks_a_second,
    notes_played: night.notes_played,
    notes_carried: night.notes_carried,
  }
}

// A night only counts if it's won, and only once, even if two tabs have played it. It also has to
// have begun with this diary's memories, since a tab that was frozen may still have an old litter.
pub fn Diary.record(edit self, night: Night) {
  spec counts = night.number == old @nights.size + 1
    and night.memories_at_dusk == old @memories
    and every youngster in night.litter { youngster.is_asleep() }
  claim if not counts { identical(self, old self) }
  claim if counts { @nights == old @nights + [entry_for(night)] }
  claim if counts {
    every place, youngster in night.litter { @memories[place] == youngster.memory }
  }

  is_next = night.number == @nights.size + 1 and night.memories_at_dusk == @memories
  if not is_next or not night.is_won() { return }
  @nights.push(entry_for(night))
  for place, youngster in night.litter { @memories[place] = youngster.memory }
}
