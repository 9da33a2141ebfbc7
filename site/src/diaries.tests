// Litters with a past, for any test that starts on a later night. The rules alone make these.
import ./diary { Diary }
import ./helpers {
  follow_to_the_end, key_for, key_to_follow, lullaby, pass_time, play_slowly, play_to_the_end,
}
import ./song { Song, first_songs }
import ./tune { Note }

// The diary at dusk, with every earlier night already won.
pub fn diary_before(number: Int, tune: [Note] = lullaby) -> Diary {
  var diary = Diary()
  for _ in 1..number {
    var night = diary.next_night()
    play_to_the_end(edit night, tune)
    diary.record(night)
  }

  diary
}

// The same, when each of those nights was won by following a song.
pub fn diary_following(number: Int, song: Song = first_songs[0]) -> Diary {
  var diary = Diary()
  for _ in 1..number {
    var night = diary.next_night(song: song)
    follow_to_the_end(edit night)
    diary.record(night)
  }

  diary
}

// Night 6's dusk, after they've sung Little Burrow by themselves on the fifth.
pub fn diary_by_heart() -> Diary {
  var diary = diary_following(5), night = diary.next_night(song: first_songs[0])
  pass_time(edit night, 1200)
  diary.record(night)
  expect diary.progress(first_songs[0]) == :by_heart(5)
  diary
}

// Night 7's dusk, with Over the Hill by heart too, though Moss slept through its sol, la, sol.
pub fn diary_that_moss_slept_through() -> Diary {
  var diary = diary_by_heart(), night = diary.next_night(song: first_songs[1])
  for _ in 0..7 { play_slowly(edit night, [:mi, :sol]) }
  for _ in 0..3 { play_slowly(edit night, first_songs[1].notes) }
  pass_time(edit night, 1200)
  diary.record(night)
  expect diary.progress(first_songs[1]) == :by_heart(6)
  diary
}

pub const au_clair = Song {
  id: "au-clair",
  name: "Au clair de la lune",
  notes: [:do, :do, :do, :re, :mi, :re, :do, :mi, :re, :re, :do],
}

// Night 5's dusk, when each night has had two minutes of the song, and then the suggested tune.
pub fn diary_struggling_with(song: Song) -> Diary {
  var diary = Diary()
  for _ in 1..5 {
    var night = diary.next_night(song: song), at = 0
    while not night.is_won() {
      expect night.ticks < 9000
      note = if night.ticks < 1200 { key_to_follow(night) } else { key_for(lullaby[at % 5], night) }
      if night.ticks >= 1200 and note == lullaby[at % 5] { at += 1 }
      play_slowly(edit night, [note])
    }

    diary.record(night)
  }

  diary
}
