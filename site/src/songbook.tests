import test_tabs { BrowserTab, css, open_tab, wait }
import ./driving { SilentSpeaker, chimes, type_tune }
import ./speaker { Speaker }

with test_tabs, Speaker = SilentSpeaker {}

const first_names: List<Text> = ["Little Burrow", "Over the Hill", "Little Lamb"]

fn open_book() -> BrowserTab {
  tab = open_tab("/")
  tab.click("Songbook")
  tab
}

fn names_in(tab: BrowserTab) -> List<Text> { tab.texts(css(".song .name")) }

test "the book starts with three songs" {
  tab = open_book()
  expect names_in(tab) == first_names
  expect tab.texts(css(".song .stave"))
    == ["mi sol mi re do", "do re mi sol la sol mi re", "mi re do re mi mi mi re re re mi sol sol"]
}

test "listening chimes a song once, unless the page is muted, and teaches nothing" {
  (is_muted, heard) = each((false, "mi do re mi sol la sol mi re"), (true, ""))
  tab = open_tab("/")
  if is_muted { tab.click("Mute") }
  type_tune(tab, "d")
  tab.click("Songbook")
  tab.click("Listen to Over the Hill")
  wait(30s)
  expect chimes() == heard and Speaker.hum.calls.is_empty()
  tab.click("Close")
  type_tune(tab, "f")
  tab.click("About Pip")
  expect tab.count(css(".arrow")) == 1 and tab.count(css("#step-mi-to-sol")) == 1
}

test "a note chimes every 0.9 seconds, until another song starts or the book closes" {
  tab = open_book()
  tab.click("Listen to Over the Hill")
  wait(1799ms)
  expect chimes() == "do re"
  wait(1ms)
  expect chimes() == "do re mi"
  tab.click("Listen to Little Lamb")
  wait(1s)
  if each(false, true) { tab.press("escape") } else { tab.click("Close") }
  tab.click("Songbook")
  wait(30s)
  expect chimes() == "do re mi mi re"
}
