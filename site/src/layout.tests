// What's in view on a small screen.
import test_tabs { BrowserTab, css }
import ./diary { Diary }
import ./driving { SilentSpeaker, choose, diary_following, open_after, open_with_song, type_tune }
import ./helpers
import ./song { Song }
import ./speaker { Speaker }
import ./tune { Note }

with test_tabs, Speaker = SilentSpeaker {}

const small_phones = [(320, 454), (320, 568), (360, 640), (568, 320)]

const sixteen_notes = Song {
  id: "long",
  name: "The Long Way Home to Bed",
  notes: [:mi, :sol, :sol, :la, :sol, :mi, :re, :do, :re, :mi, :sol, :mi, :re, :do, :do, :re],
}

fn expect_in_view(tab: BrowserTab, size: (Int, Int), parts: Str) {
  for box in tab.bounding_boxes(css(parts)) {
    expect 0.0 <= box.x and box.x + box.width <= F64(size.0)
    expect 0.0 <= box.y and box.y + box.height <= F64(size.1)
  }
}

fn expect_apart(tab: BrowserTab, parts: Str) {
  boxes = tab.bounding_boxes(css(parts))
  for place, box in boxes {
    for other in boxes[..place] { expect not box.overlaps(other) }
  }
}

test "on a small phone, all five keys are in view throughout night 1" {
  set_time_limit(180s)
  size = small_phones[each(0..4)]
  tab = open_with_song(Diary(), sixteen_notes)
  choose(tab, each("No song", "Little Lamb", sixteen_notes.name))
  tab.resize(size.0, size.1)
  var at = 0
  for _ in 0..120 {
    next = tab.texts(css(".key:has(.due) .syllable")).first() else helpers.lullaby[at % 5].name
    starred = tab.texts(css(".key:has(.spark) .syllable"))
    name = if starred.is_empty() or starred.has(next) { next } else { starred[0] }
    if name == next { at += 1 }
    type_tune(tab, "{Int(Note.from_name(name) else panic("{name} isn't a note")) + 1}")
    expect_in_view(tab, size, ".key")
    if tab.is_disabled("do") { return }
  }
}

test "on a small phone, six dots leave a key's name clear" {
  set_time_limit(120s)
  size = small_phones[each(0..4)]
  tab = open_after(diary_following(5))
  tab.resize(size.0, size.1)
  tab.press("d")
  expect tab.count(css(".note-re .dot")) == 6 and tab.count(css(".note-sol .dot")) == 6
  expect_apart(tab, ".dot, .syllable")
  expect_in_view(tab, size, ".key")
}
