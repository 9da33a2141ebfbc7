import ./diaries { diary_by_heart, diary_following, diary_that_moss_slept_through }
import ./helpers { blank_memories, lullaby, play_slowly }
import ./song { first_songs }

const little_burrow = first_songs[0]
const everyone = "moss pip clover thimble bramble wren"

fn singers_of(song: Song, night: Night, diary: Diary) -> List<Text> {
  List.filled_by(
    song.notes.size,
    place => voices(night, diary, song, place).map(who => who.name).join(" "),
  )
}

test "a song is only hummed if it's by heart, even when they know all its steps" {
  (diary, singers) = each((diary_by_heart(), everyone), (diary_following(6), ""))
  expect singers_of(little_burrow, diary.next_night(), diary) == List<Text>.filled(5, singers)
  expect singers_of(Song { ..little_burrow, id: "copy" }, diary.next_night(), diary)
    == List.filled(5, "")
}

test "those who are too shy on this night stay quiet" {
  (number, singers) =
    each((1, ""), (2, "clover wren"), (3, "moss pip clover wren"), (4, everyone), (400, everyone))
  diary = diary_by_heart()
  night = Night(number, diary.next_night().memories_at_dusk)
  expect singers_of(little_burrow, night, diary) == List<Text>.filled(5, singers)
}

test "fidgeters hum and sleepers don't" {
  diary = diary_by_heart()
  var night = diary.next_night()
  for _ in 0..4 { play_slowly(edit night, lullaby) }
  expect night.sleepers() == 4
  expect night.youngster(:pip).is_fidgeting() and night.youngster(:bramble).is_fidgeting()
  expect singers_of(little_burrow, night, diary) == List.filled(5, "pip bramble")
}

test "a youngster sits out each step that it slept through, until it hears that step awake" {
  diary = diary_that_moss_slept_through()
  var night = diary.next_night()
  others = "pip clover thimble bramble wren"
  expect singers_of(first_songs[1], night, diary)
    == [everyone, everyone, everyone, everyone, others, others, everyone, everyone]
  play_slowly(edit night, [:la, :sol])
  expect singers_of(first_songs[1], night, diary)[4..6] == [others, everyone]
}

test "the first note takes a step that begins with it, and none from the burrow's latest note" {
  diary = diary_by_heart()
  var night = Night(6, blank_memories)
  expect singers_of(little_burrow, night, diary) == List.filled(5, "")
  play_slowly(edit night, [:mi, :la])
  expect singers_of(little_burrow, night, diary) == [everyone, "", "", "", ""]
}
