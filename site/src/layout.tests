// That the night fits on the screen, at the sizes that the styles allow for.
import test_tabs { BrowserTab, css, role, wait }
import ./diary { Diary }
import ./diaries { diary_following }
import ./driving {
  SilentSpeaker, choose, due_key, follow_one, listen_until_won, open_after, open_night,
  open_with_song, type_tune, write_song,
}
import ./helpers { lullaby }
import ./song { Song }
import ./speaker { Speaker }

with test_tabs, Speaker = SilentSpeaker {}

const small_phones = [(320, 454), (320, 568), (360, 640), (568, 320)]
const usual_screens = [(360, 660), (390, 800), (800, 370), (820, 1100), (1366, 650), (1920, 1080)]

const sixteen_notes = Song {
  id: "long",
  name: "The Long Way Home to Bed",
  notes: [:mi, :sol, :sol, :la, :sol, :mi, :re, :do, :re, :mi, :sol, :mi, :re, :do, :do, :re],
}

// Resizes the window. The page mustn't scroll sideways, and the keys and these parts must be wholly
// in view.
fn expect_to_fit(tab: BrowserTab, size: (Int, Int), parts: [Str] = []) {
  tab.resize(size.0, size.1)
  expect not tab.overflows_horizontally(css("html"))
  boxes = tab.bounding_boxes(css(([".keys", ".key"] + parts).join(", ")))
  expect not boxes.is_empty()
  for box in boxes {
    expect 0.0 <= box.x and box.x + box.width <= F64(size.0)
    expect 0.0 <= box.y and box.y + box.height <= F64(size.1)
  }
}

fn expect_apart(tab: BrowserTab, parts: Str) {
  boxes = tab.bounding_boxes(css(parts))
  for place, box in boxes {
    for other in boxes[..place] { expect not box.overlaps(other) }
  }
}

test "the nests and the keys fit on the screen together" {
  set_time_limit(60s)
  expect_to_fit(open_night(5), usual_screens[each(0..6)])
}

fn expect_to_fit_with_song(tab: BrowserTab, size: (Int, Int)) {
  expect_to_fit(tab, size)
  expect tab.is_visible(css(".songline .stave"))
}

test "the longest song fits on the screen with the nests and the keys, and in the book" {
  set_time_limit(120s)
  tab = open_night(each(1, 5))
  tab.click("Songbook")
  write_song(tab, "W".repeat(24), "sol ".repeat(16))
  tab.click(role(:radio, "W".repeat(24)))
  for size in usual_screens {
    expect_to_fit_with_song(tab, size)
    for part in [".songline", ".songline [aria-current=true]", "dialog"] {
      expect not tab.overflows_horizontally(css(part))
    }
  }
}

test "a goodnight with news fits on the screen, and so does a dusk that suggests a song" {
  set_time_limit(120s)
  tab = open_after(diary_following(5))
  choose(tab, "Little Burrow")
  tab.click("Just listen")
  wait(1m)
  for size in usual_screens { expect_to_fit_with_song(tab, size) }
  tab.click("On to night 6")
  for size in usual_screens { expect_to_fit_with_song(tab, size) }
}

test "on a small phone, all five keys are in view throughout night 1" {
  set_time_limit(5m)
  tab = open_with_song(Diary(), sixteen_notes)
  choose(tab, each("No song", "Little Lamb", sixteen_notes.name))
  var at = 0, seen = Set<Text>()
  for _ in 0..120 {
    next = due_key(tab) else lullaby[at % 5]
    if follow_one(tab, next) == next { at += 1 }

    // Each piece of advice is seen at every size, and each other note at the smallest.
    advice = tab.texts(css(".bedside")).join("")
    for size in if seen.has(advice) { small_phones[..1] } else { small_phones[..] } {
      expect_to_fit(tab, size)
    }

    seen.add(advice)
    if tab.is_disabled("do") { return }
  }
}

test "on a small phone, six dots leave a key's name clear" {
  set_time_limit(120s)
  size = small_phones[each(0..4)]
  tab = open_after(diary_following(5))
  tab.resize(size.0, size.1)
  tab.press("d")
  expect tab.count(css(".note-re .dot")) == 6 and tab.count(css(".note-sol .dot")) == 6
  expect_apart(tab, ".dot, .syllable")
  expect_to_fit(tab, size)
}

// The moments of a night that need the most room, each with the longest song and the widest name.
type Crowding = marks | warning | late_advice | goodnight

fn open_crowded(crowding: Crowding, has_touch: Bool) -> BrowserTab {
  notes = lullaby + lullaby + [:mi, :sol, :sol, :mi, :mi, :sol]
  song = Song { id: "wide", name: "W".repeat(24), notes }
  diary = if crowding is :marks | :goodnight { diary_following(5, song: song) } else { Diary() }
  tab = open_with_song(diary, song, has_touch: has_touch)
  match crowding {
    :marks => {
      tab.press("d")
      expect tab.count(css(".key:has(.due) .dot")) >= 4
    }
    :warning => {
      type_tune(tab, "gfdsa".repeat(10))
      expect tab.has_text(css(".bedside"), "might be woken")
    }
    :late_advice => {
      type_tune(tab, "dfdsadfdsadffddf".repeat(3))
      wait(125s)
      tab.press("d")
      expect tab.has_text(css(".bedside"), "too tangled")
    }
    :goodnight => {
      listen_until_won(tab)
      expect tab.has_text(css(".bedside"), "by heart")
    }
  }

  tab
}

const names_and_marks = ".syllable, .key kbd, .dot, .spark, .due, .songline b, .songline li"
const litter_and_words = ".nest, .bed h2, .meter, .mood, .bedside p, .bedside button"

test "on any screen, a crowded night is all in view, and nothing covers anything else" {
  set_time_limit(5m)

  // A touch screen has larger buttons, and no letters on its keys.
  (crowding, has_touch) = each(
    (Crowding.marks, false),
    (Crowding.marks, true),
    (Crowding.warning, true),
    (Crowding.late_advice, false),
    (Crowding.goodnight, true),
  )

  tab = open_crowded(crowding, has_touch)

  // The sizes are on both sides of the main cutoffs in screens.css.
  var sizes: List<(Int, Int)> = [
    (568, 320), (667, 375), (701, 320), (701, 401), (800, 370), (1280, 720),
  ]
  for width in [320, 360, 501, 700] {
    for height in [454, 560, 561, 601, 640, 761] { sizes.push((width, height)) }
  }

  for size in sizes {
    parts = "{names_and_marks}, {litter_and_words}, .tally, .tools button"
    expect_to_fit(tab, size, parts: [parts])
    expect_apart(tab, parts)
    expect_apart(tab, ".murmur, .mood, .bed h2, .tally, .tools button")
    expect not tab.overflows_horizontally(css(".songline li, .bed h2, .mood"))
    expect tab.bounding_boxes(css(".portrait")).all(box => min(box.width, box.height) >= 30.0)
    expect tab.bounding_boxes(css(".portrait, .meter, .tools button")).size == 16
  }
}
