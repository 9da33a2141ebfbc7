import json
import random
import test_tabs { BrowserTab, css, open_tab, role, wait }
import ./book { Book }
import ./diaries { diary_before }
import ./driving { SilentSpeaker, chimes, open_night, open_with_saved, type_tune, write_song }
import ./dusk
import ./speaker { Speaker }
import ./tune { Note }

with test_tabs, Speaker = SilentSpeaker {}

const first_names: List<Text> = ["Little Burrow", "Over the Hill", "Little Lamb"]

fn open_book() -> BrowserTab {
  tab = open_tab("/")
  tab.click("Songbook")
  tab
}

fn names_in(tab: BrowserTab) -> List<Text> { tab.texts(css(".song .name")) }

test "the book starts with three songs, all New, and none chosen" {
  tab = open_book()
  expect tab.texts(css(".progress")) == ["New", "New", "New"]
  expect tab.is_checked("No song") and tab.count(css("input:checked")) == 1
  expect names_in(tab) == first_names
  expect tab.texts(css(".song .stave"))
    == ["mi sol mi re do", "do re mi sol la sol mi re", "mi re do re mi mi mi re re re mi sol sol"]
}

test "listening chimes a song once, unless the page is muted, and teaches nothing" {
  (is_muted, heard) = each((false, "mi do re mi sol la sol mi re"), (true, ""))
  tab = open_tab("/")
  if is_muted { tab.click("Mute") }
  type_tune(tab, "d")
  tab.click("Songbook")
  tab.click("Listen to Over the Hill")
  wait(30s)
  expect chimes() == heard and Speaker.hum.calls.is_empty() and Speaker.hum_along.calls.is_empty()
  tab.click("Close")
  type_tune(tab, "f")
  tab.click("About Pip")
  expect tab.count(css(".arrow")) == 1 and tab.count(css("#step-mi-to-sol")) == 1
}

test "a note chimes every 0.9 seconds, until another song starts or the book closes" {
  tab = open_book()
  tab.click("Listen to Over the Hill")
  wait(1799ms)
  expect chimes() == "do re"
  wait(1ms)
  expect chimes() == "do re mi"
  tab.click("Listen to Little Lamb")
  wait(1s)
  if each(false, true) { tab.press("escape") } else { tab.click("Close") }
  tab.click("Songbook")
  wait(30s)
  expect chimes() == "do re mi mi re"
}

fn is_at_first_dusk(tab: BrowserTab) -> Bool {
  tab.texts(css(".bedside p")) == [dusk.usual(1)] and tab.count(css(".bead")) == 0
}

test "a song is written on keys that chime, and is there after a reload and in a second tab" {
  (tab, second) = (open_book(), open_book())
  for button in ["Add la", "Add do", "Undo", "Add sol", "Add mi"] { tab.click(button) }
  for letter in ["d", "a", "s", "g", "1"] { tab.press_in("Name", letter) }
  tab.type("Name", " Dad's song ")
  tab.press_in("Name", "enter")
  expect chimes() == "la do sol mi" and tab.is_visible("Dad's song is in the book.")
  expect tab.value("Name") == "" and tab.count(css(".draft li")) == 0
  tab.click("Close")
  wait(10s)
  expect is_at_first_dusk(tab) and tab.stored(:local, "diary") is none
  tab.reload()
  tab.click("Songbook")
  for one in [tab, second] {
    expect names_in(one) == first_names + ["Dad's song"]
    expect one.texts(css(".song .stave"))[3] == "la sol mi"
  }
}

test "the book's keys are silent on a muted page" {
  tab = open_tab("/")
  tab.click("Mute")
  tab.click("Songbook")
  write_song(tab, "Dad's song")
  expect chimes() == "" and names_in(tab).size == 4
}

test "a refusal says why, and keeps what was written" {
  (name, notes, reason) = each(
    (" little burrow ", "la sol mi", "The book already has a song with that name."),
    ("", "la sol mi", "A song needs a name."),
    ("abcdefghijklmnopqrstuvwxy", "la sol mi", "A name can have at most 24 characters."),
    ("Two", "la sol", "A song needs at least 3 notes."),
  )

  tab = open_book()
  write_song(tab, name, notes)
  expect tab.texts(css(".refusal")) == [reason] and names_in(tab) == first_names
  expect tab.value("Name") == name and tab.texts(css(".draft")) == [notes]
}

test "a seventeenth note is refused" {
  tab = open_book()
  for _ in 0..16 { tab.click("Add do") }
  expect tab.count(css(".refusal")) == 0
  tab.click("Add la")
  expect tab.texts(css(".refusal")) == ["A song can have at most 16 notes."]
  expect tab.texts(css(".draft li")) == List.filled(16, "do") and not chimes().contains("la")
  tab.click("Undo")
  expect tab.count(css(".refusal")) == 0
}

test "a thirteenth song is refused, even in a tab that missed the twelfth" {
  tab = open_book()
  for number in 4..=11 { write_song(tab, "Song {number}") }
  of_eleven = tab.stored(:local, "songbook") else panic("nothing is saved")
  write_song(tab, "Song 12")
  if each(false, true) {
    of_twelve = tab.stored(:local, "songbook") else panic("nothing is saved")
    tab.store(:local, "songbook", of_eleven)
    tab.store(:local, "songbook", of_twelve, is_heard: false)
    expect names_in(tab).size == 11
  }

  write_song(tab, "Song 13")
  expect tab.texts(css(".refusal"))
    == ["The book is full, at 12 songs. Remove one of yours to make room."]
  expect names_in(tab).size == 12 and names_in(tab)[11] == "Song 12"
}

test "only my own songs can be removed, and only after a yes" {
  tab = open_book()
  write_song(tab, "Dad's song")
  expect tab.count(css("[aria-label^=Remove]")) == 1
  tab.click("Remove Dad's song")
  if each(false, true) { tab.press("escape") } else { tab.click("Keep it") }
  expect names_in(tab).size == 4
  tab.click("Listen to Dad's song")
  tab.click("Remove Dad's song")
  tab.click("Remove")
  wait(5s)
  expect names_in(tab) == first_names and names_in(open_book()) == first_names
  expect chimes() == "la sol mi la"
}

test "no letter reaches the burrow from the book, even once the focused button has gone" {
  (tab, second) = (open_book(), open_book())
  write_song(tab, "Dad's song")
  tab.focus("Listen to Dad's song")
  remover = if each(false, true) { tab } else { second }
  remover.click("Remove Dad's song")
  remover.click("Remove")
  type_tune(tab, "df")
  tab.click("Close")
  expect chimes() == "la sol mi" and is_at_first_dusk(tab)
}

test "a book that can't be read says so, and its text is kept" {
  damaged = each("\{", `{"own_songs":[{"id":"a","name":"Empty","notes":[]}]}`)
  tab = open_with_saved("songbook", damaged)
  tab.click("Songbook")
  expect tab.texts(css(".lost")) == ["The songbook couldn't be read, so this is a new one."]
  expect names_in(tab) == first_names
  write_song(tab, "Dad's song")
  expect tab.count(css(".lost")) == 0 and tab.stored(:local, "songbook.unread") == damaged
}

test "How to play explains songs" {
  tab = open_tab("/")
  tab.click("How to play")
  expect ["Songbook", "♪", "three times", "by heart"].all(it => tab.has_text(css(".help"), it))
  expect ["hum along", "too shy", "who's humming", "muted"].all(
    it => tab.has_text(css(".help"), it)
  )
}

const ways_to_close = ["beside", "escape", "Close"]

fn close_book(tab: BrowserTab, way: Str) {
  match way {
    "beside" => {
      tab.point_at(css("dialog"), -20.0, 100.0)
      tab.pointer_down()
      tab.pointer_up()
    }
    "escape" => tab.press("escape")
    else => tab.click(way)
  }

  expect tab.count(css("dialog")) == 0
}

fn draft_in(tab: BrowserTab) -> (Text, Text) {
  (tab.texts(css(".draft li")).join(" "), tab.value("Name"))
}

test "a half-written song is kept however the book closes, until it's saved or I reload" {
  set_time_limit(60s)
  tab = open_book()
  for note in ["la", "sol", "mi"] { tab.click("Add {note}") }
  tab.type("Name", "Dad")
  for way in ways_to_close {
    close_book(tab, way)
    tab.click("Songbook")
    expect draft_in(tab) == ("la sol mi", "Dad")
  }

  if each(false, true) {
    tab.click("Save song")
    expect draft_in(tab) == ("", "")
    tab.click("Close")
  } else {
    tab.reload()
  }

  tab.click("Songbook")
  expect draft_in(tab) == ("", "")
}

test "nothing but the form's own controls changes a half-written song" {
  set_time_limit(120s)
  var rng = random.new(each(1, 2, 3)), notes = List<Text>(), name = ""
  tab = open_night(5)
  tab.click("Songbook")
  for step in 0..14 {
    note = Note.all[rng.below(5)].name
    tab.click("Add {note}")
    notes.push(note)
    match rng.below(3) {
      0 => {
        name = "Draft {step}"
        tab.type("Name", name)
      }
      1 => {
        tab.click("Undo")
        _ = notes.pop()
      }
      else => tab.click("Listen to Little Lamb")
    }

    close_book(tab, ["escape", "Close"][rng.below(2)])
    match rng.below(4) {
      0 => type_tune(tab, "df")
      1 => for button in ["How to play", "Close"] { tab.click(button) }
      2 => tab.store(:local, "diary", json.encode(diary_before(2 + step % 3)))
      else => tab.store(:local, "songbook", json.encode(Book()))
    }

    tab.click("Songbook")
    expect draft_in(tab) == (notes.join(" "), name)
  }
}

test "closing the book forgets a refusal, but not what was written" {
  tab = open_book()
  write_song(tab, "", "la sol")
  expect tab.texts(css(".refusal")) == ["A song needs a name."]
  write_song(tab, "little lamb", "")
  expect tab.texts(css(".refusal")) == ["The book already has a song with that name."]
  for button in ["Close", "Songbook"] { tab.click(button) }
  expect tab.count(css(".refusal")) == 0 and draft_in(tab) == ("la sol", "little lamb")
}

test "a half-written song outlasts a new litter, and stays in its own tab" {
  tab = open_night(3)
  for button in ["Songbook", "Add la", "Add sol"] { tab.click(button) }
  tab.type("Name", "Dad")
  for button in ["Close", "Diary", "Start again with a new litter", "Start again"] {
    tab.click(button)
  }

  expect is_at_first_dusk(tab)
  tab.click("Songbook")
  expect draft_in(tab) == ("la sol", "Dad") and draft_in(open_book()) == ("", "")
}
