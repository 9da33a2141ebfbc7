import random
import test_tabs { BrowserTab, css, open_tab, wait }
import ./diaries { au_clair, diary_struggling_with }
import ./diary { Diary }
import ./driving {
  SilentSpeaker, asking_for, choose, open_night, open_with_song, type_tune, write_song,
}
import ./helpers
import ./practice { Practice, Progress }
import ./song { Song, first_songs }
import ./speaker { Speaker }

with test_tabs, Speaker = SilentSpeaker {}

const said = css(".bedside p")
const learning = "They're learning. Keep repeating a few notes, such as mi, sol, mi, re, do."
const quicker = "A little quicker! A lullaby wants about one note a second."
const gone_quiet = "It's gone quiet, and their drowsiness is wearing off. Play on."

test "the advice follows a first night" {
  tab = open_tab("/")
  type_tune(tab, "gf")
  expect tab.texts(said)
    == ["They're learning. Keep repeating a few notes, such as mi, sol, mi, re, do."]
  tab.press("d")
  tab.press("s")
  expect tab.texts(said) == ["Slower! A lullaby wants about one note a second."]
  wait(4100ms)
  expect tab.texts(said) == ["It's gone quiet, and their drowsiness is wearing off. Play on."]
  type_tune(tab, "gfdsa".repeat(7))
  expect tab.texts(said)
    == ["Pip and Bramble are fidgeting. Play a key marked ✦ for a surprise: do, re, mi or sol."]
  type_tune(tab, "d")
  expect tab.texts(said) == [
    "Only Pip and Bramble are still awake. Keep the tune simple, before the others' naps run out.",
  ]
}

test "a surprise wakes a stirring sleeper, as the advice warns" {
  tab = open_tab("/")
  type_tune(tab, "gfdsa".repeat(10))
  expect tab.has_text(said, "mi or sol. But Wren is stirring, and might be woken by it.")
  expect tab.texts(css("#wren .mood")) == ["stirring"]
  type_tune(tab, "d")
  expect tab.texts(css("#wren .mood")) == ["drowsy"] and tab.texts(css("#wren .murmur")) == ["eep!"]
  expect tab.texts(css("#thimble .mood")) == ["fast asleep"]
}

fn play_until_one_would_hum(tab: BrowserTab) {
  var at = 0
  while not tab.has_text(said, "Try lifting your hands.") {
    expect at < 30
    type_tune(
      tab,
      if tab.has_text(said, "fidgeting") { "g" } else { ["d", "f", "d", "s", "a"][at % 5] },
    )
    at += 1
  }
}

test "lifting your hands when advised lets them sing, until their breath runs out" {
  tab = open_night(2)
  play_until_one_would_hum(tab)
  wait(1200ms)
  expect tab.texts(said) == ["They're carrying the tune. Listen, or play a key to take it back."]
  wait(3s)
  expect tab.texts(said) == ["That's as far as they can go alone tonight. Take up the tune again."]
}

test "the dots on a key are those whom it then soothes" {
  tab = open_tab("/")
  type_tune(tab, "dfdfd")
  expect tab.texts(css(".note-sol .dot")) == ["P", "C", "T", "B", "W"]
    and tab.count(css(".dot")) == 5
  type_tune(tab, "f")
  expect tab.texts(css(".bed:has(.is-soothed) h2 span"))
    == ["Pip", "Clover", "Thimble", "Bramble", "Wren"]
}

test "a star marks each key that would end the fidgeting, and sleepers have no dots" {
  tab = open_tab("/")
  expect tab.count(css(".spark")) == 0
  type_tune(tab, "gfdsa".repeat(7))
  expect tab.texts(css(".key:has(.spark) .syllable")) == ["do", "re", "mi", "sol"]
  expect tab.count(css(".dot")) == 0
  type_tune(tab, "s")
  expect tab.texts(css(".murmur")) == ["ooh!", "ooh!"] and tab.count(css(".spark")) == 0
}

fn descriptions(tab: BrowserTab) -> List<Text?> {
  Note.all.map(note => tab.attribute(note.name, "aria-description"))
}

test "a screen reader is told which keys are starred, and whom each would soothe or surprise" {
  tab = open_tab("/")
  expect descriptions(tab).all(description => description is none)
  type_tune(tab, "dfdsa".repeat(4))
  expect tab.texts(said)
    == ["Pip is fidgeting. Play a key marked ✦ for a surprise: do, re, sol or la."]
  for note in Note.all {
    expect tab.name_of(css(".key.note-{note.name}")) == note.name
    expect tab.attribute(note.name, "aria-description")
      == if note == :mi {
        "Soothes Moss, Clover, Thimble, Bramble and Wren."
      } else {
        "Surprises Pip."
      }
  }
}

test "a night that drags on is told to try a simpler tune" {
  var night = helpers.first_night()
  helpers.play_to_the_end(edit night, [:do, :re, :mi, :re, :do, :la, :do, :mi, :do])
  expect not night.is_won()
  expect advice(night).starts_with("It's getting late.")
}

test "nobody is told to play on as the litter waits to open a new phrase" {
  var night = Night(5, helpers.blank_memories)

  // Nothing has ever followed la, so the litter has to wait for that phrase to end.
  helpers.play_slowly(edit night, [:mi, :sol, :mi, :sol, :la])
  while night.notes_carried == 0 {
    expect night.ticks < 100 and not advice(night).contains("quiet")
    _ = night.tick()
  }
}

test "a litter that can't finish by itself asks for help" {
  // This tune never needed a stray note, so they know no surprise to sing to the curious.
  var night = helpers.dusk_of(5, [:do, :la, :la, :la, :la])
  helpers.pass_time(edit night, 1200)
  expect not night.is_won() and night.youngster(:pip).is_fidgeting() and night.rest < 9
  expect advice(night)
    == "It's getting late, and they could use your help. Play a key to take the tune back."
}

test "from two minutes on, the advice is always to do something different" (seed: u16) {
  remedies = [
    "Slower!",
    quicker,
    "Take up the tune",
    "Play on.",
    "Play a key marked ✦",
    "It's getting late",
  ]
  var rng = random.new(seed), night = Night(1 + rng.below(6), helpers.blank_memories)
  tune = List.filled_by(2 + rng.below(5), _ => Note.all[rng.below(5)])
  for at in 0..460 {
    _ = night.play(tune[at % tune.size])

    // For the first two minutes the keys are hammered, so that nobody sleeps.
    for _ in 0..(if at < 400 { 3 } else { [2, 9, 9, 9, 9, 9, 30, 90][rng.below(8)] }) {
      _ = night.tick()
      if night.ticks < 1200 or night.is_won() { continue }
      expect remedies.any(remedy => advice(night).contains(remedy))
    }
  }
}

test "three slow notes in a row are told to be quicker, until a note isn't slow" {
  (gap, after_four) = each((3s, quicker), (2s, quicker), (1900ms, learning))
  tab = open_tab("/")
  for letter in ["d", "f", "d"] {
    tab.press(letter)
    expect tab.texts(said) == [learning]
    wait(gap)
  }

  tab.press("s")
  expect tab.texts(said) == [after_four]
  wait(1s)
  tab.press("a")
  expect tab.texts(said) == [learning]
}

test "the advice to be quicker gives way to that about silence" {
  tab = open_tab("/")
  for letter in ["d", "f", "d"] {
    tab.press(letter)
    wait(5s)
  }

  tab.press("s")
  expect tab.texts(said) == [quicker]
  wait(4500ms)
  expect tab.texts(said) == [gone_quiet]
}

test "the time in which the night waits makes no note slow" {
  is_hidden = each(false, true)
  tab = open_tab("/")
  for letter in ["d", "f", "d", "s"] {
    tab.press(letter)
    expect tab.texts(said) == [learning]
    wait(1s)
    if is_hidden { tab.hide() } else { tab.click("How to play") }
    wait(10s)
    if is_hidden { tab.show() } else { tab.click("Close") }
  }
}

test "someone who lets them hum their four notes isn't told to be quicker" {
  tab = open_night(2)
  play_until_one_would_hum(tab)
  for _ in 0..3 {
    var ticks = 0
    while not tab.has_text(said, "That's as far as they can go alone tonight.") {
      expect ticks < 100 and tab.texts(said) != [quicker]
      wait(100ms)
      ticks += 1
    }

    tab.press("d")
    expect tab.texts(said) != [quicker]
  }
}

// This keeps its own count of the time and the notes, and takes neither from the night.
test "at any pace, the advice is to be quicker just when the player has been slow" (seed: u16) {
  var rng = random.new(seed), night = Night(1 + rng.below(6), helpers.blank_memories)
  var since_played: Int? = none, silence = 0, hummed = 0, slow_in_a_row = 0
  for at in 0..80 {
    if night.is_won() { return }
    _ = night.play(helpers.lullaby[at % 5])
    is_slow = since_played is some(ticks) and ticks >= 20 and hummed < 4
    slow_in_a_row = if is_slow { slow_in_a_row + 1 } else { 0 }
    (silence, hummed) = (0, 0)

    // The litter hums its third note after 3.8 seconds, and its fourth after 4.7.
    gap = [2, 9, 19, 20, 20, 30, 30, 38, 46, 46, 47, 90][rng.below(12)]
    since_played = gap
    for tick in 0..=gap {
      if night.is_won() { return }
      gives_way = night.litter.any(youngster => youngster.reaction == :hurried)
        or silence > 40
        or (hummed == 0 and night.litter.any(youngster => youngster.is_fidgeting()))
      expect (advice(night) == quicker) == (slow_in_a_row >= 3 and hummed < 4 and not gives_way)
      if tick == gap { break }
      (silence, hummed) = if night.tick() is none { (silence + 1, hummed) } else { (0, hummed + 1) }
    }
  }
}

test "dusk and the advice ask for the song and count my rounds, until it's taught" {
  tab = open_tab("/")
  choose(tab, "Little Burrow")
  expect tab.texts(said) == ["It's bedtime. {asking_for("Little Burrow", 0)}"]
  for rounds in 0..3 {
    type_tune(tab, "d")
    expect tab.texts(said) == [asking_for("Little Burrow", rounds)]
    type_tune(tab, "fdsa")
  }

  expect not tab.has_text(said, "Teach them")
}

test "an untaught song's advice is the warning that no song would get, or else asks for it" (
  seed: u16,
) {
  warnings = [
    "Slower!",
    "as far as they can go",
    "gone quiet",
    "fidgeting",
    "quicker!",
    "your help",
  ]
  var rng = random.new(seed), without = Night(1 + rng.below(6), helpers.blank_memories)
  var night =
    Night(without.number, helpers.blank_memories, practice: Practice(first_songs[1], :played(1)))

  // With no la, no round of Over the Hill is finished. Half of the nights are already late.
  var gap = 1200 * rng.below(2)
  for at in 0..40 {
    helpers.pass_time(edit night, gap)
    helpers.pass_time(edit without, gap)
    if night.is_won() { return }
    (text, usual) = (advice(night), advice(without))
    if warnings.any(warning => usual.contains(warning)) {
      expect text == usual
    } else {
      expect text.ends_with(asking_for("Over the Hill", 1))
      expect not text.contains("such as") and not text.contains("lifting")
    }

    expect night.play(helpers.lullaby[at % 5]) == without.play(helpers.lullaby[at % 5])
    gap = [2, 9, 9, 9, 9, 9, 30, 60][rng.below(8)]
  }
}

test "on night 1, a song that has just been taught is the one to keep playing" {
  (name, text) =
    each(("Dad's song", "They're learning. Keep playing Dad's song."), ("No song", learning))

  tab = open_tab("/")
  tab.click("Songbook")
  write_song(tab, "Dad's song")
  tab.click("Close")
  choose(tab, name)
  type_tune(tab, "gfd".repeat(3))
  expect tab.texts(said) == [text]
}

const carrying = "They're carrying the tune. Listen, or play a key to take it back."
const tired = "They've tired of Au clair de la lune, and are singing their own way."

const needing_help =
  "It's getting late, and they could use your help. Play a key to take the tune back."

fn listen_to_au_clair() -> BrowserTab {
  tab = open_with_song(diary_struggling_with(au_clair), au_clair)
  tab.click("Just listen")
  tab
}

test "the advice says that they've tired of the song, until it asks for help" {
  set_time_limit(120s)
  tab = listen_to_au_clair()

  // Their hundredth note begins at 1:44.6.
  for (time, text) in [(104500ms, carrying), (100ms, tired), (5400ms, tired), (15s, needing_help)] {
    wait(time)
    expect tab.texts(said) == [text]
  }

  wait(35s)
  expect tab.is_visible("They sang themselves to sleep.")
}

test "a note from me has them take up the song again" {
  set_time_limit(120s)
  tab = listen_to_au_clair()
  wait(114s)
  expect tab.texts(said) == [tired] and tab.texts(css(".key:has(.due) .syllable")) == ["do"]
  tab.press("a")
  wait(1100ms)
  for note in ["do", "do", "re", "mi", "re"] {
    wait(900ms)
    expect tab.texts(css(".bead")).last() == note and tab.texts(said) == [carrying]
  }

  wait(400ms)
  expect tab.texts(said) == [needing_help]
}

test "late at night, the advice is to keep playing a taught song, unless it's tangled" {
  set_time_limit(120s)
  (song, round, later, text) = each(
    (
      Song { id: "dad", name: "Dad's song", notes: [:la, :sol, :mi] },
      "gfd",
      "gf",
      "It's getting late. Keep playing Dad's song.",
    ),
    (
      au_clair,
      "aaasdsadssa",
      "a",
      "It's getting late, and Au clair de la lune may be too tangled. A simple tune is easier to follow, such as mi, sol, mi, re, do.",
    ),
  )

  tab = open_with_song(Diary(), song)
  type_tune(tab, round.repeat(3))
  wait(125s)
  type_tune(tab, later)
  expect tab.texts(said) == [text]
}

test "late at night, only a taught song that goes three ways from a note is called tangled" (
  seed: u16,
) {
  var rng = random.new(seed)
  notes = List.filled_by(3 + rng.below(14), _ => Note.all[rng.below(5)])
  twice_round = (notes + notes).map(note => note.name).join(" ")
  goes_three_ways =
    Note.all.any(from => Note.all.count(to => twice_round.contains("{from.name} {to.name}")) >= 3)

  simpler = "A simple tune is easier to follow, such as mi, sol, mi, re, do."
  song = Song { id: "drawn", name: "Drawn", notes }
  for (practice, text) in [
    (none, "It's getting late. {simpler}"),
    (some(Practice(song, :played(2))), "It's getting late. {asking_for("Drawn", 2)}"),
    (
      some(Practice(song, [Progress.taught, :by_heart(1)][rng.below(2)])),
      if goes_three_ways {
        "It's getting late, and Drawn may be too tangled. {simpler}"
      } else {
        "It's getting late. Keep playing Drawn."
      },
    ),
  ] {
    var night = Night(1 + rng.below(6), helpers.blank_memories, practice: practice)
    helpers.pass_time(edit night, 1200)
    _ = night.play(:mi)
    expect advice(night) == text
  }
}

test "late at night, Little Lamb is called tangled" {
  set_time_limit(120s)
  tab = open_tab("/")
  choose(tab, "Little Lamb")
  type_tune(tab, "dsasdddsssdff".repeat(3))
  wait(125s)
  tab.press("d")
  expect tab.texts(said) == [
    "It's getting late, and Little Lamb may be too tangled. A simple tune is easier to follow, such as mi, sol, mi, re, do.",
  ]
}

test "they stay tired of the song through half a minute in the book" {
  set_time_limit(120s)
  tab = listen_to_au_clair()
  wait(110s)
  for button in ["Songbook", "Add do", "Listen to Little Lamb"] { tab.click(button) }
  wait(30s)
  tab.click("Close")
  wait(1s)
  expect tab.texts(said) == [tired]
  wait(1m)
  expect tab.texts(css(".goodnight p")) == [
    "It took 2:29, and they hummed all 149 notes. The song was Au clair de la lune. They know it by heart!",
  ]
}

test "the advice goes on asking for an untaught song, whatever else it has to say" {
  memories = helpers.dusk_of(5).memories_at_dusk
  var night = Night(5, memories, practice: Practice(first_songs[2], :played(0)))
  asking = asking_for("Little Lamb", 0)
  expect advice(night) == asking and advice(Night(5, memories)) == "Hush…"
  helpers.pass_time(edit night, 20)
  expect advice(night) == "They're carrying the tune. {asking}"

  night = Night(1, helpers.blank_memories, practice: night.practice)
  for _ in 0..7 { helpers.play_slowly(edit night, [:la, :sol, :mi, :re, :do]) }
  helpers.play_slowly(edit night, [:mi])
  expect advice(night) == "Only Pip and Bramble are still awake. {asking}"
}
