// Helpers for the tests that drive the page.
import json
import test_tabs { BrowserTab, becomes_true, css, open_blank_tab, role, wait }
import ./book { Book }
import ./cast { Who }
import ./diary { Diary }
import ./helpers {
  follow_to_the_end, key_for, key_to_follow, lullaby, pass_time, play_slowly, play_to_the_end,
}
import ./metronome { PageTime }
import ./song { Song, first_songs }
import ./speaker { Speaker }
import ./tune { Note }

pub data SilentSpeaker {}

pub SilentSpeaker is Speaker {
  fn switch_on(self) {}
  fn is_audible(self) -> Bool { true }
  fn set_muted(self, _is_muted: Bool) {}
  fn chime(self, _note: Note) {}
  fn hum(self, _who: Who, _note: Note, _due: PageTime) {}
  fn end_overdue_hums(self) {}
  fn hum_along(self, _who: Who, _note: Note) {}
  fn hush(self) {}
  fn chirp(self) {}
}

pub fn chimes() -> Text {
  Speaker.chime.calls.map(call => call.args.note.name).join(" ")
}

// Types each letter, at a lullaby's pace.
pub fn type_tune(tab: BrowserTab, letters: Str) {
  for letter in letters.chars {
    tab.press("{letter}")
    wait(900ms)
  }
}

pub fn meters(tab: BrowserTab) -> List<Text> {
  ["moss", "pip", "clover", "thimble", "bramble", "wren"].map(
    id => tab.attribute(css("#{id} .meter"), "aria-valuenow") else ""
  )
}

// The diary at dusk, with every earlier night already won.
pub fn diary_before(number: Int, tune: [Note] = lullaby) -> Diary {
  var diary = Diary()
  for _ in 1..number {
    var night = diary.next_night()
    play_to_the_end(edit night, tune)
    diary.record(night)
  }

  diary
}

// The same, when each of those nights was won by following a song.
pub fn diary_following(number: Int, song: Song = first_songs[0]) -> Diary {
  var diary = Diary()
  for _ in 1..number {
    var night = diary.next_night(song: song)
    follow_to_the_end(edit night)
    diary.record(night)
  }

  diary
}

// Night 6's dusk, after they've sung Little Burrow by themselves on the fifth.
pub fn diary_by_heart() -> Diary {
  var diary = diary_following(5), night = diary.next_night(song: first_songs[0])
  pass_time(edit night, 1200)
  diary.record(night)
  expect diary.progress(first_songs[0]) == :by_heart(5)
  diary
}

// Night 7's dusk, with Over the Hill by heart too, though Moss slept through its sol, la, sol.
pub fn diary_that_moss_slept_through() -> Diary {
  var diary = diary_by_heart(), night = diary.next_night(song: first_songs[1])
  for _ in 0..7 { play_slowly(edit night, [:mi, :sol]) }
  for _ in 0..3 { play_slowly(edit night, first_songs[1].notes) }
  pass_time(edit night, 1200)
  diary.record(night)
  expect diary.progress(first_songs[1]) == :by_heart(6)
  diary
}

pub const au_clair = Song {
  id: "au-clair",
  name: "Au clair de la lune",
  notes: [:do, :do, :do, :re, :mi, :re, :do, :mi, :re, :re, :do],
}

// Night 5's dusk, when each night has had two minutes of the song, and then the suggested tune.
pub fn diary_struggling_with(song: Song) -> Diary {
  var diary = Diary()
  for _ in 1..5 {
    var night = diary.next_night(song: song), at = 0
    while not night.is_won() {
      expect night.ticks < 9000
      note = if night.ticks < 1200 { key_to_follow(night) } else { key_for(lullaby[at % 5], night) }
      if night.ticks >= 1200 and note == lullaby[at % 5] { at += 1 }
      play_slowly(edit night, [note])
    }

    diary.record(night)
  }

  diary
}

pub fn open_night(number: Int) -> BrowserTab { open_after(diary_before(number)) }

pub fn open_after(diary: Diary, has_touch: Bool = false) -> BrowserTab {
  tab = open_blank_tab()
  if has_touch { tab.add_touch_screen() }
  tab.store(:local, "diary", json.encode(diary))
  tab.visit("/")
  tab
}

// The same, with a song of one's own in the book, and chosen.
pub fn open_with_song(diary: Diary, song: Song, has_touch: Bool = false) -> BrowserTab {
  var book = Book()
  book.add(song.id, song.name, song.notes)
  book.choose(song.id)
  tab = open_after(diary, has_touch: has_touch)
  tab.store(:local, "songbook", json.encode(book))
  tab
}

// Plays the tune that the page suggests, with a stray note whenever someone is seen to fidget.
pub fn play_until_won(tab: BrowserTab) {
  var at = 0, strays = 0
  while tab.is_enabled("do") {
    expect at < 300
    if tab.texts(css(".mood")).has("fidgeting") {
      type_tune(tab, ["g", "a", "s", "f"][strays % 4])
      strays += 1
    }

    type_tune(tab, ["d", "f", "d", "s", "a"][at % 5])
    at += 1
  }
}

// Fills in the form of an open songbook, and saves it.
pub fn write_song(tab: BrowserTab, name: Str, notes: Str = "la sol mi") {
  for note in notes.words() { tab.click("Add {note}") }
  tab.type("Name", name)
  tab.click("Save song")
}

pub fn choose(tab: BrowserTab, name: Str) {
  tab.click("Songbook")
  tab.click(role(:radio, name))
  tab.click("Close")
}

// Opens the book, and reads each song's progress.
pub fn progress_in(tab: BrowserTab) -> List<Text> {
  tab.click("Songbook")
  labels = tab.texts(css(".song .progress"))
  tab.click("Close")
  labels
}

// Plays the due key, unless only other keys have a star, and then the lowest of those.
pub fn follow(tab: BrowserTab, notes: Int) {
  for _ in 0..notes {
    [due] = tab.texts(css(".key:has(.due) .syllable")) else break
    starred = tab.texts(css(".key:has(.spark) .syllable"))
    name = if starred.is_empty() or starred.has(due) { due } else { starred[0] }
    note = Note.from_name(name) else panic("{name} isn't a note")
    type_tune(tab, "{Int(note) + 1}")
  }
}

pub fn follow_until_won(tab: BrowserTab) {
  follow(tab, 300)
  expect tab.is_disabled("do")
}

pub fn listen_until_won(tab: BrowserTab) {
  tab.click("Just listen")
  expect becomes_true(2m, () => tab.is_disabled("do"))
}
