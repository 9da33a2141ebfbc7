import ./helpers { follow_to_the_end, lullaby, play_slowly, play_to_the_end }
import ./song { first_songs }

test "a won night is recorded once, and its memories are handed on" {
  var diary = Diary(), night = diary.next_night()
  play_to_the_end(edit night, lullaby)
  diary.record(night)
  diary.record(night)
  expect diary.nights.size == 1
  saved = json.decode<Diary>(json.encode(diary))
  expect saved.next_night().number == 2
  expect saved.next_night().youngster(:wren).memory == night.youngster(:wren).memory
}

test "a night that's left unfinished isn't recorded" {
  var diary = Diary(), night = diary.next_night()
  play_slowly(edit night, lullaby)
  diary.record(night)
  expect diary == Diary()
}

// The lullaby has no la, so it doesn't finish a round of this by chance.
const las = Song { id: "las", name: "Las", notes: List.filled(10, tune.Note.la) }

test "my rounds add up over the nights that are won, for that song alone" {
  var diary = Diary()
  for (song, progress) in [
    (some(las), Progress.played(1)),
    (none, :played(1)),
    (some(las), Progress.played(2)),
    (some(las), Progress.taught),
  ] {
    var night = diary.next_night(song: song)
    play_slowly(edit night, las.notes)
    diary.record(night)
    expect diary.nights.size == night.number - 1
    play_to_the_end(edit night, lullaby)
    diary.record(night)
    diary = json.decode<Diary>(json.encode(diary))
    expect diary.progress(las) == progress
  }

  expect diary.progress(Song { ..las, id: "another" }) == :played(0)
}

test "a night from another litter isn't recorded, even if only its progress differs" {
  var taught = Diary(), untaught = Diary()
  var with_song = taught.next_night(song: first_songs[0]), without = untaught.next_night()
  play_to_the_end(edit with_song, lullaby)
  play_to_the_end(edit without, lullaby)
  taught.record(with_song)
  untaught.record(without)
  expect taught.memories == untaught.memories

  var night = taught.next_night(song: first_songs[0])
  follow_to_the_end(edit night)
  untaught.record(night)
  expect untaught.nights.size == 1 and untaught.progress(first_songs[0]) == :played(0)
}
