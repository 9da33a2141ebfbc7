// Listening to a song that's by heart.
import test_tabs { BrowserTab, css, open_tab, wait }
import ./diaries { diary_by_heart, diary_following, diary_that_moss_slept_through }
import ./driving {
  SilentSpeaker, chimes, choose, follow, follow_until_won, listen_until_won, meters, open_after,
  progress_in, type_tune, write_song,
}

with test_tabs, Speaker = SilentSpeaker {}

const all_six = "moss pip clover thimble bramble wren"
const line = css(".humming")
const all_are_humming = "Moss, Pip, Clover, Thimble, Bramble and Wren are humming."

fn listen_to(tab: BrowserTab, name: Str) {
  tab.click("Songbook")
  tab.click("Listen to {name}")
}

fn hums() -> List<Text> {
  Speaker.hum_along.calls.map(call => "{call.args.who.name} {call.args.note.name}")
}

fn in_unison(voices: Str, notes: Str) -> List<Text> {
  notes.words().list().flat_map(note => voices.words().list().map(who => "{who} {note}"))
}

test "all six hum each note of a song that's by heart as it chimes, and it's still dusk" {
  tab = open_after(diary_by_heart())
  listen_to(tab, "Little Burrow")
  for notes in ["mi", "mi sol", "mi sol mi", "mi sol mi re", "mi sol mi re do"] {
    for pause in [899ms, 1ms] {
      expect chimes() == notes and hums() == in_unison(all_six, notes)
      expect Speaker.hush.calls.is_empty() and tab.texts(line) == [all_are_humming]
      wait(pause)
    }
  }

  expect tab.count(line) == 0
  wait(10s)
  tab.click("Close")
  expect chimes() == "mi sol mi re do" and hums().size == 30 and tab.is_visible("Just listen")
}

test "nobody hums a song that's New, one that's only Taught, or one that the last litter knew" {
  (diary, is_new_litter, name, notes) = each(
    (diary_by_heart(), false, "Over the Hill", "do re mi sol la sol mi re"),
    (diary_following(5), false, "Little Burrow", "mi sol mi re do"),
    (diary_by_heart(), true, "Little Burrow", "mi sol mi re do"),
  )

  tab = open_after(diary)
  if is_new_litter {
    for button in ["Diary", "Start again with a new litter", "Start again"] { tab.click(button) }
  }

  listen_to(tab, name)
  always(() => tab.count(line) == 0, () => wait(10s))
  expect chimes() == notes and hums().is_empty() and Speaker.hum.calls.is_empty()
}

test "a song of mine that's by heart on night 2 is hummed on night 3 by the four who dare" {
  set_time_limit(120s)
  tab = open_tab("/")
  tab.click("Songbook")
  write_song(tab, "Dad's song")
  tab.click("Close")
  choose(tab, "Dad's song")
  follow_until_won(tab)
  tab.click("On to night 2")
  follow(tab, 10)
  wait(4700ms)
  expect Speaker.hum.calls.last()?.args.note == :do
  follow_until_won(tab)
  expect progress_in(tab)[3] == "By heart since night 2"
  tab.click("On to night 3")
  listen_to(tab, "Dad's song")
  expect tab.texts(line) == ["Moss, Pip, Clover and Wren are humming."]
  wait(10s)
  expect hums() == in_unison("moss pip clover wren", "la sol mi")
}

test "at the goodnight, the music box plays and the sleepers are silent" {
  set_time_limit(120s)
  tab = open_after(diary_following(5))
  choose(tab, "Little Burrow")
  listen_until_won(tab)
  expect progress_in(tab)[0] == "By heart since night 5"
  listen_to(tab, "Little Burrow")
  always(() => tab.count(line) == 0, () => wait(10s))
  expect chimes() == "mi sol mi re do" and hums().is_empty()
}

// All that the page shows and saves of the night and the diary.
fn burrow_in(tab: BrowserTab) -> List<Text> {
  var shown = meters(tab) + progress_in(tab) + [tab.screen(), tab.stored(:local, "diary") else ""]
  shown += tab.texts(css(".bead, .songline [aria-current=true], .key:has(.due) .syllable"))
  for name in ["Moss", "Pip", "Clover", "Thimble", "Bramble", "Wren"] {
    tab.click("About {name}")
    shown.push(tab.screen())
    for from in Note.all {
      for to in Note.all {
        arrow = css("#step-{from.name}-to-{to.name}")
        if tab.count(arrow) > 0 {
          shown.push("{from.name} {to.name} {tab.attribute(arrow, "stroke-width") else ""}")
        }
      }
    }

    tab.click("Close")
  }

  shown
}

test "listening in the night leaves it just as opening and closing the book would" {
  set_time_limit(120s)
  diary = diary_by_heart()
  var burrows = List<List<Text>>()
  for is_listening in [false, true] {
    tab = open_after(diary)
    choose(tab, "Little Burrow")
    type_tune(tab, "d")
    tab.click("Songbook")
    if is_listening { tab.click("Listen to Little Burrow") }
    wait(5s)
    tab.click("Close")
    type_tune(tab, "f")
    burrows.push(burrow_in(tab))
    tab.close()
  }

  expect hums() == in_unison(all_six, "mi sol mi re do") and burrows[0] == burrows[1]
}

test "closing the book hushes the second note and drops the third, and a muted page is silent" {
  tab = open_after(diary_by_heart())
  listen_to(tab, "Little Burrow")
  wait(1s)
  if each(false, true) { tab.press("escape") } else { tab.click("Close") }
  expect Speaker.hush.calls.size == 1
  wait(10s)
  tab.click("Mute")
  tab.click("Songbook")
  expect tab.count(line) == 0
  tab.click("Listen to Little Burrow")
  expect tab.texts(line) == [all_are_humming]
  wait(10s)
  expect chimes() == "mi sol" and hums() == in_unison(all_six, "mi sol")
}

test "they stop at the next note if another tab starts a new litter" {
  (tab, other) = (open_after(diary_by_heart()), open_tab("/"))
  listen_to(tab, "Little Burrow")
  wait(1s)
  for button in ["Diary", "Start again with a new litter", "Start again"] { other.click(button) }
  wait(800ms)
  expect tab.count(line) == 0
  wait(10s)
  expect chimes() == "mi sol mi re do" and hums() == in_unison(all_six, "mi sol")
}

test "the line names just those who hum each note, under the song that's playing" {
  tab = open_after(diary_that_moss_slept_through())
  listen_to(tab, "Over the Hill")
  for place, note in ["do", "re", "mi", "sol", "la", "sol", "mi", "re"] {
    (voices, text) = if place is 4 | 5 {
      ("pip clover thimble bramble wren", "Pip, Clover, Thimble, Bramble and Wren are humming.")
    } else {
      (all_six, all_are_humming)
    }

    expected = in_unison(voices, note)
    expect hums()[hums().size - expected.size..] == expected and tab.texts(line) == [text]
    expect tab.texts(css(".song:has(.humming) .name")) == ["Over the Hill"]
    wait(900ms)
  }

  expect hums().size == 46
}

test "the line names the last two who are awake, and then the last one" {
  set_time_limit(120s)
  tab = open_after(diary_by_heart())
  choose(tab, "Little Burrow")
  for (sleepers, text) in [(4, "Thimble and Bramble are humming."), (5, "Thimble is humming.")] {
    while tab.texts(css(".tally")) != ["Night 6 · {sleepers} of 6 asleep"] {
      expect tab.is_enabled("do")
      follow(tab, 1)
    }

    listen_to(tab, "Little Burrow")
    expect tab.texts(line) == [text]
    tab.click("Close")
  }
}

test "starting a song again, or another, hushes the first and moves the line" {
  (name, lines) = each(("Little Burrow", 1), ("Over the Hill", 1), ("Little Lamb", 0))
  tab = open_after(diary_that_moss_slept_through())
  listen_to(tab, "Little Burrow")
  wait(1s)
  tab.click("Listen to {name}")
  expect Speaker.hush.calls.size == 1 and hums().size == 12 + 6 * lines
  expect tab.texts(css(".song:has(.humming) .name")) == List<Text>.filled(lines, name)
}

test "the longest line fits under its song, on any screen" {
  set_time_limit(120s)
  (width, height) = each((320, 568), (360, 660), (800, 370), (1366, 650))
  tab = open_after(diary_by_heart())
  tab.resize(width, height)
  listen_to(tab, "Little Burrow")
  expect tab.texts(line) == [all_are_humming]
  expect [line, css("dialog"), css("html")].all(part => not tab.overflows_horizontally(part))
  (box, stave) = (tab.bounding_box(line), tab.bounding_box(css(".song:has(.humming) .stave")))
  expect box.y >= stave.y + stave.height and box.x >= 0.0 and box.x + box.width <= F64(width)
}
