// The diary and the songbook as the browser keeps them. The slots are private, so these are the
// only ways to change them.
import storage
import uuid
import ./book { Book }
import ./diary { Diary }
import ./game
import ./night { Night }
import ./tune { Note }

// If another tab finishes a night, this one moves on to the next as well.
live saved = storage.slot("diary", Diary(), on.outside_change: game.start_next_night())

pub live latest = @saved.value

// The saved text can also be unreadable while this tab has a diary of its own, if a save failed or
// the damage came later.
pub live is_lost = @saved.is_unreadable and @saved.found is none

// The winning tick may be a timer's, or one that a key or a dialog caught up with.
task save_win {
  run while game.tonight.is_won()

  // The claim in app.stet can't see a task's condition.
  if game.tonight.is_won() { record(game.tonight) }
}

fn record(night: Night) {
  claim Diary.record(night: night) called

  @saved.change(it => it.record(night))
}

pub fn erase() { @saved.set(Diary()) }

live saved_book = storage.slot("songbook", Book())

pub live songbook = @saved_book.value
pub live chosen_song = @songbook.chosen()
pub live is_songbook_lost = @saved_book.is_unreadable and @saved_book.found is none

pub fn add_song(name: Str, notes: [Note]) {
  // A count would start again if the book were lost, and give a new song an old one's progress.
  id = "{uuid.v4(Random.bytes(16))}"
  @saved_book.change(it => it.add(id, name, notes))
}

pub fn remove_song(id: Str) { @saved_book.change(it => it.remove(id)) }

pub fn choose_song(id: Text?) { @saved_book.change(it => it.choose(id)) }
