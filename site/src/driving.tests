// Helpers for the tests that drive the page.
import json
import test_tabs { BrowserTab, becomes_true, css, open_blank_tab, role, wait }
import ./book { Book }
import ./cast { Who }
import ./diaries { diary_before }
import ./diary { Diary }
import ./helpers { minding_stars }
import ./metronome { PageTime }
import ./song { Song }
import ./speaker { Speaker }
import ./tune { Note }

pub data SilentSpeaker {}

pub SilentSpeaker is Speaker {
  fn switch_on(self) {}
  fn is_audible(self) -> Bool { true }
  fn set_muted(self, _is_muted: Bool) {}
  fn chime(self, _note: Note) {}
  fn hum(self, _who: Who, _note: Note, _starts_at: PageTime) {}
  fn end_overdue_hums(self) {}
  fn hum_along(self, _who: Who, _note: Note) {}
  fn hush(self) {}
  fn chirp(self) {}
}

pub fn chimes() -> Text {
  Speaker.chime.calls.map(call => call.args.note.name).join(" ")
}

// Types each letter, at a lullaby's pace.
pub fn type_tune(tab: BrowserTab, letters: Str) {
  for letter in letters.chars {
    tab.press("{letter}")
    wait(900ms)
  }
}

pub fn meters(tab: BrowserTab) -> List<Text> {
  ["moss", "pip", "clover", "thimble", "bramble", "wren"].map(
    id => tab.attribute(css("#{id} .meter"), "aria-valuenow") else ""
  )
}

// Opens the page in a browser whose storage has this text under this key.
pub fn open_with_saved(key: Str, text: Str, has_touch: Bool = false) -> BrowserTab {
  tab = open_blank_tab()
  if has_touch { tab.add_touch_screen() }
  tab.store(:local, key, text)
  tab.visit("/")
  tab
}

pub fn open_night(number: Int) -> BrowserTab { open_after(diary_before(number)) }

pub fn open_after(diary: Diary, has_touch: Bool = false) -> BrowserTab {
  open_with_saved("diary", json.encode(diary), has_touch: has_touch)
}

// The same, with a song of one's own in the book, and chosen.
pub fn open_with_song(diary: Diary, song: Song, has_touch: Bool = false) -> BrowserTab {
  var book = Book()
  book.add(song.id, song.name, song.notes)
  book.choose(song.id)
  tab = open_after(diary, has_touch: has_touch)
  tab.store(:local, "songbook", json.encode(book))
  tab
}

// Plays the tune that the page suggests, with a stray note whenever someone is seen to fidget.
pub fn play_until_won(tab: BrowserTab) {
  var at = 0, strays = 0
  while tab.is_enabled("do") {
    expect at < 300
    if tab.texts(css(".mood")).has("fidgeting") {
      type_tune(tab, ["g", "a", "s", "f"][strays % 4])
      strays += 1
    }

    type_tune(tab, ["d", "f", "d", "s", "a"][at % 5])
    at += 1
  }
}

// Fills in the form of an open songbook, and saves it.
pub fn write_song(tab: BrowserTab, name: Str, notes: Str = "la sol mi") {
  for note in notes.words() { tab.click("Add {note}") }
  tab.type("Name", name)
  tab.click("Save song")
}

pub fn choose(tab: BrowserTab, name: Str) {
  tab.click("Songbook")
  tab.click(role(:radio, name))
  tab.click("Close")
}

// Opens the book, and reads each song's progress.
pub fn progress_in(tab: BrowserTab) -> List<Text> {
  tab.click("Songbook")
  labels = tab.texts(css(".song .progress"))
  tab.click("Close")
  labels
}

// The keys that show this mark, from low to high.
fn keys_marked(tab: BrowserTab, mark: Str) -> List<Note> {
  names = tab.texts(css(".key:has({mark}) .syllable"))
  names.map(name => Note.from_name(name) else panic("{name} isn't a note"))
}

pub fn due_key(tab: BrowserTab) -> Note? {
  [due] = keys_marked(tab, ".due") else return none
  due
}

// Plays one note of a tune, going by the stars that the page shows, and returns the note.
pub fn follow_one(tab: BrowserTab, next: Note) -> Note {
  note = minding_stars(next, keys_marked(tab, ".spark"))
  type_tune(tab, "{Int(note) + 1}")
  note
}

// Follows tonight's song for this many notes, or until the night is won.
pub fn follow(tab: BrowserTab, notes: Int) {
  for _ in 0..notes { _ = follow_one(tab, due_key(tab) else break) }
}

pub fn follow_until_won(tab: BrowserTab) {
  follow(tab, 300)
  expect tab.is_disabled("do")
}

pub fn listen_until_won(tab: BrowserTab) {
  tab.click("Just listen")
  expect becomes_true(2m, () => tab.is_disabled("do"))
}

// What dusk and the advice say to have a song taught.
pub fn asking_for(name: Str, rounds: Int) -> Text {
  "Teach them {name}: slowly play each key marked ♪. Played {rounds} of 3 times."
}
