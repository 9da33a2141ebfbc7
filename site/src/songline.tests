// Choosing tonight's song, and following it.
import test_tabs { BrowserTab, becomes_true, css, open_tab, role, wait }
import ./diaries { diary_following }
import ./driving {
  SilentSpeaker, choose, follow_until_won, listen_until_won, open_after, open_night, progress_in,
  type_tune, write_song,
}
import ./song { first_songs }
import ./speaker { Speaker }
import ./tune { Note }

with test_tabs, Speaker = SilentSpeaker {}

const title = css(".songline b")

// The song's line, the keys' marks and their descriptions all have to agree.
fn expect_due(tab: BrowserTab, position: Int, name: Str) {
  expect tab.count(css(".songline [aria-current=true]")) == 1
  expect tab.texts(css(".songline li:nth-child({position})[aria-current=true]")) == [name]
  expect tab.texts(css(".key:has(.due) .syllable")) == [name]
  for note in Note.all {
    description = tab.attribute(note.name, "aria-description") else ""
    expect description.starts_with("Next in the song.") == (note.name == name)
  }
}

fn open_with_dads_song() -> BrowserTab {
  tab = open_tab("/")
  tab.click("Songbook")
  write_song(tab, "Dad's song")
  tab.click("Close")
  choose(tab, "Dad's song")
  tab
}

fn remove_dads_song(tab: BrowserTab) {
  for button in ["Songbook", "Remove Dad's song", "Remove", "Close"] { tab.click(button) }
}

test "the due note waits out strays and rushed notes, and goes back after a silence" {
  tab = open_tab("/")
  expect tab.count(css(".songline, .due")) == 0
  choose(tab, "Little Burrow")
  expect tab.texts(css(".songline")) == ["Little Burrow mi sol mi re do"]
  expect tab.attribute("mi", "aria-description") == "Next in the song."
  expect_due(tab, 1, "mi")
  type_tune(tab, "dfg")
  expect_due(tab, 3, "mi")
  tab.press("d")
  expect_due(tab, 4, "re")
  wait(200ms)
  tab.press("s")
  wait(3900ms)
  expect_due(tab, 4, "re")
  wait(100ms)
  expect_due(tab, 1, "mi")
  tab.click("Songbook")
  expect tab.count(css("[type=radio]:disabled")) == 4
  expect tab.is_checked(role(:radio, "Little Burrow"))
}

test "the due key's description goes on to its other marks" {
  tab = open_tab("/")
  choose(tab, "Little Burrow")
  type_tune(tab, "dfdsa".repeat(4))
  expect tab.attribute("mi", "aria-description")
    == "Next in the song. Soothes Moss, Clover, Thimble, Bramble and Wren."
}

test "my rounds show at once, but a reload keeps only the choice" {
  tab = open_tab("/")
  choose(tab, "Little Burrow")
  for (letters, label) in [
    ("dfds", "New"),
    ("a", "Played 1 of 3 times"),
    ("dfdsadfds", "Played 2 of 3 times"),
    ("a", "Taught"),
  ] {
    type_tune(tab, letters)
    expect progress_in(tab) == [label, "New", "New"]
  }

  tab.reload()
  expect progress_in(tab) == ["New", "New", "New"] and tab.texts(title) == ["Little Burrow"]
}

test "a tab at dusk follows another's choice, but a night that has begun keeps its song" {
  set_time_limit(120s)
  tab = open_night(5)
  other = open_tab("/")
  choose(other, "Little Lamb")
  expect tab.texts(title) == ["Little Lamb"]
  if each(false, true) { tab.press("d") } else { tab.click("Just listen") }
  choose(other, "No song")
  expect other.count(title) == 0
  choose(other, "Over the Hill")
  expect tab.texts(title) == ["Little Lamb"]
  follow_until_won(tab)
  expect tab.has_text(css(".goodnight"), "The song was Little Lamb.")
  tab.click("On to night 6")
  expect tab.texts(title) == ["Over the Hill"]
}

test "removing the chosen song at dusk clears the choice" {
  tab = open_with_dads_song()
  remove_dads_song(tab)
  if each(false, true) { tab.reload() }
  tab.click("Songbook")
  expect tab.count(title) == 0 and tab.is_checked("No song")
}

test "a song that's removed in the night is still named, and a new one under its name is New" {
  tab = open_with_dads_song()
  type_tune(tab, "gfd".repeat(3) + "g")
  remove_dads_song(if each(false, true) { tab } else { open_tab("/") })
  expect_due(tab, 2, "sol")
  tab.click("Songbook")
  expect tab.is_visible("Tonight's song is Dad's song. You can choose again at the next dusk.")
  write_song(tab, "Dad's song")
  tab.click("Close")
  follow_until_won(tab)
  expect tab.texts(css(".goodnight p"))[0].ends_with(" notes. The song was Dad's song.")
  expect progress_in(tab) == List.filled(4, "New")
  tab.reload()
  expect progress_in(tab) == List.filled(4, "New") and tab.count(title) == 0
  tab.click("Diary")
  expect tab.texts(css("dialog li"))[0].ends_with(" notes. The song was Dad's song.")
}

test "my songs and the choice outlast a new litter, and their progress doesn't" {
  tab = open_with_dads_song()
  follow_until_won(tab)
  tab.click("On to night 2")
  expect progress_in(tab) == ["New", "New", "New", "Taught"]
  for button in ["Diary", "Start again with a new litter", "Start again"] { tab.click(button) }
  if each(false, true) { tab.reload() }
  expect progress_in(tab) == List.filled(4, "New") and tab.texts(title) == ["Dad's song"]
}

fn goodnight(tab: BrowserTab) -> Text { tab.texts(css(".goodnight p")).join("") }

test "a song that's followed for four nights is by heart on the fifth, and another on the sixth" {
  set_time_limit(120s)
  tab = open_after(diary_following(4))
  choose(tab, "Little Burrow")
  follow_until_won(tab)
  tab.click("On to night 5")
  expect progress_in(tab) == ["Taught", "New", "New"]
  listen_until_won(tab)
  expect goodnight(tab).ends_with("The song was Little Burrow. They know it by heart!")
  expect progress_in(tab) == ["By heart since night 5", "New", "New"]

  tab.click("On to night 6")
  choose(tab, "Over the Hill")
  type_tune(tab, "asdfgfds".repeat(3))
  expect becomes_true(2m, () => tab.is_disabled("do"))
  expect goodnight(tab).ends_with("The song was Over the Hill. They know it by heart!")

  tab.click("On to night 7")
  choose(tab, "Little Burrow")
  listen_until_won(tab)
  expect goodnight(tab).ends_with("The song was Little Burrow.")

  tab.reload()
  expect progress_in(tab) == ["By heart since night 5", "By heart since night 6", "New"]
  tab.click("Diary")
  expect tab.texts(css("dialog li")).map(line => copy (line.cut_text("The song was ").1 else ""))
    == List<Text>.filled(4, "Little Burrow.") + [
      "Little Burrow. They know it by heart!",
      "Over the Hill. They know it by heart!",
      "Little Burrow.",
    ]
}

test "a round of theirs leaves the song Taught, if the night isn't won" {
  diary = diary_following(5)
  var night = diary.next_night(song: first_songs[0])
  while not night.is_won() { _ = night.tick() }
  expect night.song_progress() == :by_heart(5)

  tab = open_after(diary)
  choose(tab, "Little Burrow")
  tab.click("Just listen")
  wait(100ms * (night.ticks - 1))
  expect progress_in(tab)[0] == "Taught"
  tab.reload()
  expect progress_in(tab)[0] == "Taught"
}

test "after one note of mine on the fifth night, they learn the song by heart without me" {
  tab = open_after(diary_following(5))
  choose(tab, "Little Burrow")
  tab.press("d")
  wait(1m)
  expect tab.texts(css(".goodnight h2")) == ["All six are asleep."]
  expect goodnight(tab)
    == "It took 0:43. You played 1 note, and they hummed 46 by themselves. The song was Little Burrow. They know it by heart!"
}
