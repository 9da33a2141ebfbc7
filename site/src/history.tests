import json
import test_tabs { css, open_tab }
import ./driving { SilentSpeaker, open_night, open_with_saved, type_tune }
import ./memory { Memory }
import ./speaker { Speaker }

with test_tabs, Speaker = SilentSpeaker {}

test "the diary is empty until a night is won" {
  tab = open_tab("/")
  type_tune(tab, "dfd")
  tab.click("Diary")
  expect tab.is_visible("Nothing yet. A night goes in the diary once all six are asleep.")
}

test "the diary gives each night's time, and who made the notes" {
  nights = [
    Entry { seconds: 65, notes_played: 70, notes_carried: 0 },
    Entry { seconds: 40, notes_played: 30, notes_carried: 10 },
    Entry { seconds: 9, notes_played: 0, notes_carried: 37 },
  ]

  tab = open_with_saved("diary", json.fill(`{"nights": ?, "memories": ?}`, nights, [Memory(); 6]))
  tab.click("Diary")
  expect tab.texts(css("dialog li")) == [
    "Night 1 It took 1:05, and you played 70 notes.",
    "Night 2 It took 0:40. You played 30 notes, and they hummed 10 by themselves.",
    "Night 3 It took 0:09, and they hummed all 37 notes.",
  ]

  yours = tab.bounding_box(css("dialog li:nth-child(2) .yours"))
  theirs = tab.bounding_box(css("dialog li:nth-child(2) .theirs"))
  expect (yours.width / theirs.width).to_fixed(1) == "3.0"
}

test "a new litter knows nothing, and only comes when it's confirmed" {
  tab = open_night(5)
  type_tune(tab, "df")
  tab.click("Diary")
  tab.click("Start again with a new litter")
  tab.click("Keep this litter")
  expect tab.count(css("dialog li")) == 4
  tab.click("Start again with a new litter")
  tab.click("Start again")
  expect tab.count(css("dialog")) == 0 and tab.count(css(".bead")) == 0
  if each(false, true) { tab.reload() }
  expect tab.texts(css(".tally")) == ["Night 1 · 0 of 6 asleep"]
  tab.click("About Pip")
  expect tab.count(css(".arrow")) == 0
}
