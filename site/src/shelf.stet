// The diary as the browser keeps it. The slot is private, so these are the only ways to change it.
import storage
import ./diary { Diary }
import ./game
import ./night { Night }

// If another tab finishes a night, this one moves on to the next as well.
live saved = storage.slot("diary", Diary(), on.outside_change: game.start_next_night())

pub live latest = @saved.value

// The saved text can also be unreadable while this tab has a diary of its own, if a save failed or
// the damage came later.
pub live is_lost = @saved.is_unreadable and @saved.found is none

pub fn record(night: Night) {
  claim Diary.record(night: night) called

  @saved.change(it => it.record(night))
}

pub fn erase() { @saved.set(Diary()) }
