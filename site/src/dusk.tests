import test_tabs { css }
import ./diaries { diary_following }
import ./driving { SilentSpeaker, asking_for, choose, listen_until_won, open_after, open_night }
import ./helpers
import ./practice { Practice }
import ./song { first_songs }
import ./speaker { Speaker }

with test_tabs, Speaker = SilentSpeaker {}

const said = css(".bedside p")

test "each dusk has its own words, and fewer of them when there's a song to teach" {
  (number, in_full, before_lesson) = each(
    (
      1,
      "It's bedtime. Make up a short tune, and play it slowly, round and round, until all six are asleep. Try mi, sol, mi, re, do.",
      "It's bedtime.",
    ),
    (
      2,
      "They remember last night's tune. Play it again, and listen for Clover and Wren once they're drowsy.",
      "Listen for Clover and Wren once they're drowsy.",
    ),
    (
      3,
      "Moss and Pip have been practicing too. When someone starts to hum, try lifting your hands.",
      "Moss and Pip have been practicing too.",
    ),
    (
      4,
      "Even Thimble and Bramble will join in tonight, and they can carry the tune a long way.",
      "Even Thimble and Bramble will join in tonight.",
    ),
    (
      5,
      "The moon is full, and they know the tune well. Perhaps they won't need you at all.",
      "The moon is full.",
    ),
    (6, "The lullaby is theirs now. Listen, play along, or teach them a new one.", "It's bedtime."),
  )

  expect at_dusk(Night(number, helpers.blank_memories), Diary(), []) == in_full
  night = Night(number, helpers.blank_memories, practice: Practice(first_songs[0], :played(1)))
  expect at_dusk(night, Diary(), []) == "{before_lesson} {asking_for("Little Burrow", 1)}"
}

test "no dusk suggests another tune or lifting my hands, while the song isn't taught" {
  night = Night(each(1..8), helpers.blank_memories, practice: Practice(first_songs[2], :played(2)))
  text = at_dusk(night, Diary(), first_songs)
  expect text.ends_with(asking_for("Little Lamb", 2))
  expect ["tune", "Try", "hands", "need you", "Burrow"].all(word => not text.contains(word))
}

test "from night 6, dusk suggests the first song that isn't by heart, unless one is chosen" {
  tab = open_after(diary_following(5))
  expect tab.texts(said) == [usual(5)]
  choose(tab, "Little Burrow")
  expect tab.texts(said) == [
    "The moon is full, and they've been taught Little Burrow. Perhaps they won't need you at all.",
  ]
  listen_until_won(tab)
  tab.click("On to night 6")
  for name in ["Little Burrow", "No song"] {
    choose(tab, name)
    expect tab.texts(said) == ["{usual(6)} Try Over the Hill, in the Songbook."]
  }

  choose(tab, "Little Lamb")
  expect tab.texts(said) == ["It's bedtime. {asking_for("Little Lamb", 0)}"]
}

test "dusk suggests a taught song unless it's chosen, and none once all are by heart" {
  var diary = diary_following(6), night = diary.next_night(song: first_songs[0])
  expect at_dusk(diary.next_night(), diary, first_songs)
    == "{usual(6)} Try Little Burrow, in the Songbook."
  expect at_dusk(night, diary, first_songs) == usual(6)
  helpers.pass_time(edit night, 1200)
  diary.record(night)
  expect at_dusk(diary.next_night(), diary, first_songs[..1]) == usual(7)
}

test "night 5's dusk says that they know the tune well, or by heart if tonight's song is" {
  expect open_night(5).texts(said)
    == ["The moon is full, and they know the tune well. Perhaps they won't need you at all."]
  night = Night(5, helpers.blank_memories, practice: Practice(first_songs[0], :by_heart(2)))
  expect at_dusk(night, Diary(), first_songs)
    == "The moon is full, and they know the tune by heart. Perhaps they won't need you at all."
}
