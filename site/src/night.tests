import ./helpers { first_night, lullaby, pass_time, play_slowly, play_to_the_end }
import ./song { first_songs }

test "a short tune with a few surprises wins the first night" {
  var night = first_night()
  play_to_the_end(edit night, lullaby)
  expect night.is_won() and night.sleepers() == 6
  expect 30 * ticks_a_second < night.ticks < 120 * ticks_a_second
}

test "without a surprise, the curious two never sleep, though the others all have" {
  var night = first_night(), have_slept = Set<Who>()
  for _ in 0..100 {
    play_slowly(edit night, [:la, :sol, :mi, :re, :do])
    for youngster in night.litter {
      if youngster.is_asleep() { have_slept.add(youngster.who) }
    }
  }

  expect Who.all.filter(who => not have_slept.has(who)) == [:pip, :bramble]
  expect not night.is_won()
}

test "hammering the keys puts nobody to sleep" {
  var night = first_night()
  for at in 0..500 {
    _ = night.play(lullaby[at % 5])
    pass_time(edit night, 3)
    expect night.sleepers() == 0
  }
}

test "a long silence ends the phrase, so the notes on either side make no step" {
  (gap, is_learned) = each((39, true), (40, false))
  var night = first_night()
  _ = night.play(:do)
  pass_time(edit night, gap)
  _ = night.play(:la)
  expect night.youngster(:pip).memory.has_heard(Step { from: :do, to: :la }) == is_learned
}

test "drowsiness wears off in silence" {
  var night = first_night()
  pass_time(edit night, 59)
  expect night.youngster(:moss).drowsiness == 70
}

test "the end of a phrase goes back to the song's first note" {
  (gap, due) = each((39, Note.sol), (40, Note.mi))
  var night = Night(1, helpers.blank_memories, practice: Practice(first_songs[0], :played(0)))
  _ = night.play(:mi)
  pass_time(edit night, gap)
  expect night.due_note() == due
}
