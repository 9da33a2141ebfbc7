import test_tabs { css, open_tab, wait }
import ./driving { SilentSpeaker, open_night, type_tune }
import ./speaker { Speaker }

with test_tabs, Speaker = SilentSpeaker {}

test "the garland has the latest notes in order, with the higher ones higher" {
  tab = open_tab("/")
  type_tune(tab, "agd")
  expect tab.texts(css(".bead")) == ["do", "la", "mi"] and tab.count(css(".sung")) == 0
  [low, high, middle] = tab.bounding_boxes(css(".bead"))[..] else panic("three were played")
  expect high.y < middle.y < low.y
  expect low.x < high.x < middle.x
}

test "the oldest beads drop off" {
  tab = open_tab("/")
  type_tune(tab, "g" + "as".repeat(12))
  expect tab.texts(css(".bead")).join(" ") == "do re ".repeat(12).trim()
}

test "the litter's own notes are stars, and each night has a new garland" {
  tab = open_night(5)
  type_tune(tab, "s")
  wait(1200ms)
  expect tab.texts(css(".bead")) == ["re", "do"] and tab.texts(css(".sung")) == ["do"]
  wait(2m)
  tab.click("On to night 6")
  expect tab.count(css(".bead")) == 0
}
