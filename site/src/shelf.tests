import json
import test_tabs { BrowserTab, css, open_tab, wait }
import ./diaries { diary_before }
import ./driving {
  SilentSpeaker, listen_until_won, open_night, open_with_saved, play_until_won, progress_in,
  type_tune,
}
import ./dusk
import ./speaker { Speaker }

with test_tabs, Speaker = SilentSpeaker {}

fn saved_in(tab: BrowserTab) -> Diary {
  json.decode<Diary>(tab.stored(:local, "diary") else panic("nothing is saved"))
}

test "a won night is saved just as the rules left it, after just the voices that they chose" {
  var diary = diary_before(5), night = diary.next_night(), hums = List<Text>()
  while not night.is_won() {
    sound = night.tick() else continue
    for who in sound.voices { hums.push("{who.name} {sound.turn.note.name}") }
  }

  diary.record(night)
  tab = open_night(5)
  listen_until_won(tab)
  expect Speaker.hum.calls.map(call => "{call.args.who.name} {call.args.note.name}") == hums
  expect saved_in(tab) == diary and diary.nights.size == 5
}

test "an unfinished night, muting and a declined new litter leave the diary as it was" {
  tab = open_night(3)
  type_tune(tab, "agagsf")
  tab.click("Mute")
  tab.click("Diary")
  tab.click("Start again with a new litter")
  if each(true, false) { tab.press("escape") } else { tab.click("Keep this litter") }
  tab.hide()
  wait(1m)
  tab.show()
  tab.reload()
  expect saved_in(tab) == diary_before(3)
}

test "a confirmed new litter is saved with nothing learned" {
  tab = open_night(3)
  tab.click("Diary")
  tab.click("Start again with a new litter")
  tab.click("Start again")
  expect saved_in(tab) == Diary()
}

// A tab that's frozen misses what the others save.
test "a tab that missed a new litter doesn't give it the old one's memories" {
  tab = open_night(5)
  newer = each(Diary(), diary_before(5, [:la, :do]))
  tab.store(:local, "diary", json.encode(newer), is_heard: false)
  tab.click("Just listen")
  wait(2m)
  expect saved_in(tab) == newer
  expect tab.texts(css(".tally")) == ["Night {newer.nights.size + 1} · 0 of 6 asleep"]
}

const said = css(".bedside p")
const unreadable_dusk = "The diary couldn't be read, so this is a new litter. {dusk.usual(1)}"

test "dusk says that the diary couldn't be read until a night is won, and its text is kept" {
  tab = open_with_saved("diary", "\{")
  expect tab.texts(said) == [unreadable_dusk]
  tab.click("Mute")
  tab.reload()
  expect tab.texts(said) == [unreadable_dusk] and tab.stored(:local, "diary") == "\{"
  play_until_won(tab)
  tab.click("On to night 2")
  expect tab.texts(said) == [dusk.usual(2)] and tab.stored(:local, "diary.unread") == "\{"
  tab.click("Diary")
  tab.click("Start again with a new litter")
  tab.click("Start again")
  expect tab.texts(said) == [dusk.usual(1)]
}

test "a first visit says nothing of the diary" {
  expect open_tab("/").texts(said) == [dusk.usual(1)]
}

test "dusk says so whenever a damaged diary has given a new litter, and at no other time" {
  good = json.encode(diary_before(3))
  damaged = each(
    "",
    "null",
    `{"nights":[],"memories":[]}`,
    good.first_bytes(good.size - 1),
    good.replace("[0,", "[101,"),
    good.replace(`"seconds":`, `"seconds":-`),
  )

  tab = open_with_saved("diary", damaged)
  expect tab.texts(said) == [unreadable_dusk]
  tab.store(:local, "diary", good)
  expect tab.texts(said) == [dusk.usual(3)]

  // A tab that's open keeps the litter that it has, so that one isn't called new.
  tab.store(:local, "diary", damaged)
  expect tab.texts(said) == [dusk.usual(3)]
  tab.reload()
  expect tab.texts(said) == [unreadable_dusk]
}

test "later dusks don't say so, even if nothing can be saved over the damaged diary" {
  tab = open_with_saved("diary", "\{")
  tab.set_storage_full(true)
  expect tab.texts(said) == [unreadable_dusk]
  play_until_won(tab)
  tab.click("On to night 2")
  expect tab.texts(said) == [dusk.usual(2)]
  tab.click("Diary")
  tab.click("Start again with a new litter")
  tab.click("Start again")
  expect tab.texts(said) == [dusk.usual(1)]
  tab.reload()
  expect tab.texts(said) == [unreadable_dusk]
}

// The page saved this before it had songs, and then hummed these notes on night 5.
const old_diary = `{"nights":[{"seconds":46,"notes_played":52,"notes_carried":0},`
  + `{"seconds":37,"notes_played":42,"notes_carried":0},`
  + `{"seconds":33,"notes_played":38,"notes_carried":0},`
  + `{"seconds":34,"notes_played":39,"notes_carried":0}],"memories":[`
  + `{"strengths":[[9,9,90,0,16],[94,9,0,0,0],[14,62,9,60,23],[13,20,83,0,0],[0,0,18,34,0]]},`
  + `{"strengths":[[5,5,97,9,13],[87,5,29,0,0],[5,71,7,62,14],[8,24,91,0,0],[0,0,29,53,0]]},`
  + `{"strengths":[[5,5,97,8,13],[87,5,29,0,0],[5,70,6,62,14],[7,24,91,0,0],[0,0,29,53,0]]},`
  + `{"strengths":[[6,6,97,6,13],[81,6,26,0,26],[6,62,6,74,9],[6,15,96,0,0],[30,0,38,40,0]]},`
  + `{"strengths":[[7,7,97,7,14],[79,7,25,12,22],[30,56,7,63,9],[7,14,95,0,0],[25,0,34,35,0]]},`
  + `{"strengths":[[6,6,97,9,13],[86,6,38,0,0],[6,71,6,63,12],[7,20,93,0,0],[0,0,26,48,0]]}]}`

const old_fifth_night = "re do mi sol mi re la sol mi sol mi re re do mi sol mi re sol mi sol mi re do mi sol mi mi re do mi sol mi re do mi la"

test "a diary from before there were songs loses nothing, and its next night goes as it did" {
  tab = open_with_saved("diary", old_diary)
  expect tab.texts(css(".tally")) == ["Night 5 · 0 of 6 asleep"]
    and tab.count(css(".songline")) == 0
  expect progress_in(tab) == ["New", "New", "New"] and json.encode(saved_in(tab)) == old_diary

  var night = saved_in(tab).next_night(), hummed = List<Text>()
  while not night.is_won() {
    if night.tick() is some(sound) { hummed.push(sound.turn.note.name) }
  }

  expect hummed.join(" ") == old_fifth_night
  listen_until_won(tab)
  tab.click("Diary")
  expect tab.texts(css("dialog li")) == [
    "Night 1 It took 0:46, and you played 52 notes.",
    "Night 2 It took 0:37, and you played 42 notes.",
    "Night 3 It took 0:33, and you played 38 notes.",
    "Night 4 It took 0:34, and you played 39 notes.",
    "Night 5 It took 0:35, and they hummed all 37 notes.",
  ]
}
