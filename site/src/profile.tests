import test_tabs { css, open_tab, wait }
import ./driving { SilentSpeaker, chimes, meters, open_night, type_tune }
import ./speaker { Speaker }

with test_tabs, Speaker = SilentSpeaker {}

test "a new youngster's profile has no lessons, and says when it will hum" {
  tab = open_tab("/")
  tab.click("About Thimble")
  expect tab.count(css(".arrow")) == 0 and tab.count(css(".lessons li")) == 0
  expect tab.has_text(css(".legend"), "Thimble doesn't expect anything yet.")
  expect tab.texts(css(".habits"))
    == ["Sleeps deeply for 26 seconds, then stirs for 10. Too shy to hum until night 4."]
}

test "each profile shows what that youngster has made of the tune" {
  tab = open_tab("/")
  type_tune(tab, "aadfaadg")
  tab.click("About Pip")
  expect tab.texts(css(".lessons li")) == ["After do, expects do or mi"]
  expect tab.count(css(".arrow")) == 5 and tab.count(css(".expected")) == 2
  expect tab.count(css("#step-do-to-mi.expected")) == 1 and tab.count(css("#step-mi-to-do")) == 0
  tab.click("Close")
  tab.click("About Moss")
  expect tab.count(css(".arrow")) == 5 and tab.count(css(".expected")) == 0
}

test "the night and the keys wait while a dialog is open" {
  tab = open_night(5)
  tab.click("Just listen")
  wait(6s)
  tab.click(each("About Wren", "How to play"))
  before = meters(tab)
  tab.press("a")
  wait(1m)
  expect meters(tab) == before and chimes() == ""
  tab.press("escape")
  wait(3s)
  expect meters(tab) != before
}

test "an arrow points at the note that comes second" {
  tab = open_tab("/")
  type_tune(tab, "ad")
  tab.click("About Pip")

  // Mi is at the top of the ring, and do is at the bottom.
  tip = tab.bounding_box(css(".arrow .tip"))
  expect tip.y < tab.bounding_box(css(".chart text", text: "re")).y
}

test "a dialog doesn't end the phrase, so the notes on either side of it make a step" {
  tab = open_tab("/")
  type_tune(tab, "d")
  tab.click("How to play")
  wait(10s)
  tab.click("Close")
  type_tune(tab, "f")
  for name in ["Moss", "Pip", "Clover", "Thimble", "Bramble", "Wren"] {
    tab.click("About {name}")
    expect tab.count(css(".arrow")) == 1 and tab.count(css("#step-mi-to-sol:not(.expected)")) == 1
    tab.click("Close")
  }
}
