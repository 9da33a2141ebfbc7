import json
import random
import test_tabs { BrowserTab, becomes_true, css, open_tab, role, wait }
import ./advice { advice }
import ./diaries { diary_before }
import ./driving {
  SilentSpeaker, chimes, meters, open_night, open_with_saved, play_until_won, type_tune,
}
import ./helpers
import ./words
import ./cast { Who }

with test_tabs, Speaker = SilentSpeaker {}

test "the suggested tune wins the first night, which is kept through a reload" {
  tab = open_tab("/")
  play_until_won(tab)
  expect tab.is_visible("All six are asleep.")
  expect tab.texts(css(".tally")) == ["Night 1 · 6 of 6 asleep"]
  expect tab.has_text(css(".goodnight"), "you played {Speaker.chime.calls.size} notes.")
  expect Speaker.hum.calls.is_empty()
  tab.reload()
  expect tab.texts(css(".tally")) == ["Night 2 · 0 of 6 asleep"]
}

test "a won night stays won and silent, whatever is pressed" {
  tab = open_tab("/")
  play_until_won(tab)
  notes = chimes()
  type_tune(tab, "agag")
  wait(5m)
  expect tab.texts(css(".tally")) == ["Night 1 · 6 of 6 asleep"] and chimes() == notes
  tab.click("On to night 2")
  expect tab.texts(css(".tally")) == ["Night 2 · 0 of 6 asleep"]
  expect meters(tab) == ["18", "2", "14", "9", "1", "11"]
}

test "a reload in the middle of a night starts that night again" {
  tab = open_night(2)
  type_tune(tab, "dfdsadfdsa")
  tab.reload()
  expect tab.texts(css(".tally")) == ["Night 2 · 0 of 6 asleep"]
  expect meters(tab) == ["18", "2", "14", "9", "1", "11"]
}

test "on the fifth night they sing themselves to sleep, and no sleeper is ever heard" {
  set_time_limit(120s)
  expect not open_night(4).is_visible("Just listen")
  tab = open_night(5)
  tab.click("Just listen")
  var seconds = 0.0, hums = 0
  while tab.is_enabled("do") {
    wait(100ms)
    seconds += 0.1
    expect seconds < 120.0
    for call in Speaker.hum.calls[hums..] {
      expect tab.count(css("#{call.args.who.name} .hummed", text: "♪ {call.args.note.name}")) == 1
      expect tab.count(css("#{call.args.who.name} .zzz")) == 0
    }

    hums = Speaker.hum.calls.size
  }

  expect tab.is_visible("They sang themselves to sleep.") and tab.count(css(".zzz")) == 18
  expect chimes() == "" and hums > 30
}

test "the night waits while its tab is hidden" {
  tab = open_night(5)
  tab.click("Just listen")
  wait(5s)
  tab.hide()
  hums = Speaker.hum.calls.size
  wait(1m)
  expect Speaker.hum.calls.size == hums
  tab.show()
  wait(2s)
  expect Speaker.hum.calls.size > hums
}

test "a wait in a dialog or a hidden tab doesn't keep a note from being rushed" {
  is_hidden = each(false, true)
  (pause, start) =
    each((100ms, "Slower! A lullaby wants about one note a second."), (200ms, "They're learning."))

  tab = open_tab("/")
  tab.press("d")
  wait(200ms)
  if is_hidden { tab.hide() } else { tab.click("How to play") }
  wait(10s)
  if is_hidden { tab.show() } else { tab.click("Close") }
  wait(pause)
  tab.press("f")
  expect tab.texts(css(".bedside p"))[0].starts_with(start)
}

test "two tabs that play the same night win it only once" {
  first = open_night(5)
  second = open_tab("/")
  first.click("Just listen")
  wait(each(0s, 3s))
  second.click("Just listen")
  wait(2m)
  first.reload()
  second.reload()
  for tab in [first, second] {
    expect tab.texts(css(".tally")) == ["Night 6 · 0 of 6 asleep"]
  }
}

test "a diary that can't be read gives a new litter" {
  tab = open_with_saved("diary", each("\{", `{"nights":[],"memories":[]}`))
  expect tab.texts(css(".tally")) == ["Night 1 · 0 of 6 asleep"]
}

test "the nights go on when nothing can be saved" {
  tab = open_night(5)
  tab.set_storage_full(true)
  for next in [6, 7] {
    tab.click("Just listen")
    expect becomes_true(2m, () => tab.is_disabled("do"))
    tab.click("On to night {next}")
    expect tab.texts(css(".tally")) == ["Night {next} · 0 of 6 asleep"]
  }
}

test "a tab that's left behind follows the one that wins the night" {
  idle = open_night(5)
  open_tab("/").click("Just listen")
  wait(2m)
  expect idle.texts(css(".tally")) == ["Night 6 · 0 of 6 asleep"]
}

test "the crickets are heard once all six sleep, unless the page is muted" {
  (is_silenced, chirps) = each((false, 7), (true, 0))
  tab = open_night(5)
  if is_silenced { tab.click("Mute") }
  tab.click("Just listen")
  wait(20s)
  expect Speaker.chirp.calls.is_empty()
  wait(2m)
  expect Speaker.chirp.calls.size == chirps and Speaker.hum.calls.is_empty() == is_silenced
}

// Presses Mute, or opens one of the dialogs for a while and closes it.
fn interrupt(tab: BrowserTab, edit rng: random.Rng) {
  someone = words.name(Who.all[rng.below(6)])
  button = ["Mute", "How to play", "Diary", "Songbook", "About {someone}"][rng.below(5)]
  tab.click(role(:button, button))
  if button == "Mute" { return }
  if button == "Songbook" {
    tab.click("Add la")
    tab.click("Listen to Little Lamb")
  }

  if tab.count(css("dialog .share")) > 0 {
    tab.click("Start again with a new litter")
    if rng.below(2) == 0 { tab.press("escape") } else { tab.click("Keep this litter") }
  }

  wait(5s)
  if rng.below(2) == 0 { tab.press("escape") } else { tab.click("Close") }
}

test "a night that's interrupted again and again goes just as its notes and ticks alone say" {
  set_time_limit(120s)
  number = each(1, 2, 5)
  var rng = random.new(number), diary = diary_before(number), night = diary.next_night()
  tab = open_night(number)
  interrupt(tab, edit rng)
  for at in 0..200 {
    note = helpers.surprise_for(night) else helpers.lullaby[at % 5]
    tab.press("{Int(note) + 1}")
    _ = night.play(note)

    // The first notes are rushed, slow or left to the litter, and the rest win the night.
    ticks = if at < 12 { [2, 25, 25, 25, 25, 60][at % 6] } else { 9 }
    early = rng.below(ticks)
    for stretch in [early, ticks - early] {
      wait(100ms * stretch)
      helpers.pass_time(edit night, stretch)
      interrupt(tab, edit rng)
      expect tab.texts(css(".mood")) == night.litter.map(one => copy words.mood(one).label)
      expect night.is_won() or tab.texts(css(".bedside p")) == [advice(night)]
    }

    if night.is_won() { break }
  }

  diary.record(night)
  expect night.is_won() and tab.stored(:local, "diary") == json.encode(diary)
}
