import test_tabs { css, open_tab, wait }
import ./driving { SilentSpeaker, chimes, follow_one, meters, open_night, type_tune }
import ./helpers { lullaby }

with test_tabs, Speaker = SilentSpeaker {}

test "the litter waits, wide awake, until the first note" {
  tab = open_tab("/")
  wait(1m)
  expect tab.texts(css(".bed h2")) == [
    "Moss dozy", "Pip curious", "Clover musical", "Thimble timid", "Bramble curious",
    "Wren light sleeper",
  ]
  expect tab.texts(css(".mood")) == List.filled(6, "wide awake")
  expect meters(tab) == ["9", "1", "7", "4", "0", "5"]
}

test "a first night goes as README.md shows" {
  set_time_limit(60s)
  tab = open_tab("/")
  for letter in ("dfdsa".repeat(3) + "d").chars {
    tab.press("{letter}")
    wait(1s)
  }

  expect tab.texts(css(".bedside p"))
    == ["Pip is fidgeting. Play a key marked ✦ for a surprise: do, mi or la."]
  tab.press("a")
  wait(1s)
  expect tab.texts(css("#pip .mood")) == ["wide awake"]
  var at = 1
  while tab.is_enabled("do") {
    expect at < 60
    if follow_one(tab, lullaby[at % 5]) == lullaby[at % 5] { at += 1 }

    // With the 0.9 seconds that following takes, this makes a note a second.
    wait(100ms)
  }

  expect tab.texts(css(".goodnight h2, .goodnight p"))
    == ["All six are asleep.", "It took 0:52, and you played 53 notes."]
}

test "a step that's repeated soothes the quick learners first" {
  tab = open_tab("/")
  type_tune(tab, "dfdfdf")
  expect tab.texts(css(".murmur")) == ["?", "♥", "♥", "♥", "♥", "♥"]
  expect meters(tab) == ["9", "4", "11", "9", "3", "9"]
}

test "a key plays once, whether it's clicked, tapped, typed or entered" {
  tab = open_tab("/")
  match each("click", "tap", "digit", "enter") {
    "click" => tab.click("mi")
    "tap" => tab.tap("mi")
    "digit" => tab.press("3")
    else => tab.press_in("mi", "enter")
  }

  expect chimes() == "mi"
  expect tab.count(css(".note-mi .ring")) == 1 and tab.count(css(".ring")) == 1
}

test "a held key doesn't repeat, and a shortcut plays nothing" {
  tab = open_tab("/")
  tab.press("ctrl+a")
  expect tab.count(css(".murmur")) == 0
  tab.key_down("a")
  tab.key_repeat("a")
  expect tab.texts(css(".murmur")) == List.filled(6, "?")
}

test "they object to being hurried" {
  tab = open_tab("/")
  tab.press("a")
  wait(200ms)
  tab.press("s")
  expect tab.texts(css(".murmur")) == List.filled(6, "too fast!")
}

test "with no surprises, four fall asleep and the curious two fidget" {
  tab = open_tab("/")
  type_tune(tab, "gfdsa".repeat(7))
  expect tab.texts(css(".mood"))
    == ["fast asleep", "fidgeting", "fast asleep", "fast asleep", "fidgeting", "fast asleep"]
  expect tab.texts(css(".tally")) == ["Night 1 · 4 of 6 asleep"]
}

test "each key chimes its own note" {
  type_tune(open_tab("/"), "asdfg54321")
  expect chimes() == "do re mi sol la la sol mi re do"
}

test "muting silences the page but not the game, and lasts through a reload" {
  tab = open_tab("/")
  tab.click("Mute")
  tab.reload()
  type_tune(tab, "a")
  expect chimes() == "" and tab.count(css(".murmur")) == 6
  tab.click("Mute")
  type_tune(tab, "s")
  expect chimes() == "re"
}

test "nothing breaks under random use" {
  set_time_limit(120s)
  open_night(each(1, 5)).run_random_steps(40)
}

test "a sleeper's meter runs down with its nap, and it wakes drowsy" {
  tab = open_tab("/")
  var at = 0
  while tab.texts(css("#wren .mood")) != ["fast asleep"] {
    expect at < 50
    type_tune(tab, ["g", "f", "d", "s", "a"][at % 5])
    at += 1
  }

  // Wren dropped off 0.8 seconds ago, for a nap of 24.
  wait(5200ms)
  expect meters(tab)[5] == "75" and tab.name_of(css("#wren .meter")) == "Sleep left"
  wait(12s)
  expect meters(tab)[5] == "25" and tab.texts(css("#wren .mood")) == ["stirring"]
  wait(6s)
  expect tab.texts(css("#wren .mood")) == ["drowsy"]
}

test "the page starts with the focus, unless there's Just listen to take it" {
  expect open_tab("/").is_focused(css(".page"))
  expect open_night(5).is_focused("Just listen")
}
