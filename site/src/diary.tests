import ./helpers { lullaby, play_slowly, play_to_the_end }

test "a won night is recorded once, and its memories are handed on" {
  var diary = Diary(), night = diary.next_night()
  play_to_the_end(edit night, lullaby)
  diary.record(night)
  diary.record(night)
  expect diary.nights.size == 1
  saved = json.decode<Diary>(json.encode(diary))
  expect saved.next_night().number == 2
  expect saved.next_night().youngster(:wren).memory == night.youngster(:wren).memory
}

test "a night that's left unfinished isn't recorded" {
  var diary = Diary(), night = diary.next_night()
  play_slowly(edit night, lullaby)
  diary.record(night)
  expect diary == Diary()
}
