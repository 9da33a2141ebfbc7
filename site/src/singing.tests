import random
import ./diaries { au_clair, diary_following, diary_struggling_with }
import ./helpers {
  dusk_of, first_night, lullaby, night_after, pass_time, play_slowly, play_to_the_end,
}
import ./night { Night, Sound }
import ./song { Song, first_songs }

// What the litter hums in the next few minutes, with no help.
fn listen(edit night: Night, ticks: Int = 1800) -> List<Sound> {
  var sounds = List<Sound>()
  for _ in 0..ticks {
    if night.tick() is some(sound) { sounds.push(sound) }
  }

  sounds
}

test "more of them hum along each night" {
  (number, singers) = each(
    (1, ""),
    (2, "clover wren"),
    (3, "moss pip clover wren"),
    (4, "moss pip clover thimble bramble wren"),
  )
  var night = dusk_of(number), heard = Set<Who>()

  // The surprise has to vary, or Pip comes to expect it and never gets drowsy enough to hum.
  for round in 0..12 {
    for note in lullaby + [[Note.la, :sol, :re][round % 3]] {
      sound = night.play(note) else continue
      for who in sound.voices { heard.add(who) }
      pass_time(edit night, 9)
    }
  }

  expect Who.all.filter(who => heard.has(who)).map(who => who.name).join(" ") == singers
}

test "they carry the tune further each night before their breath runs out" {
  (number, notes) = each((1, 0), (2, 4), (3, 8), (4, 16))
  var night = dusk_of(number)
  play_slowly(edit night, lullaby + lullaby + lullaby)
  expect listen(edit night).size == notes
}

test "they give back the tune that they were taught, forks and all" {
  var night = Night(5, helpers.blank_memories)
  play_slowly(edit night, lullaby + lullaby + lullaby)

  // Clover sings alone here, since the curious would ask for surprises.
  var singers = [copy night.youngster(:clover)], last = Note.do, song = List<Note>()
  for _ in 0..5 {
    lead = choose_lead(singers, last, 5) else panic("Clover has stopped")
    singers[0].hear(lead.turn)
    last = lead.turn.note
    song.push(last)
  }

  expect song == lullaby
}

test "on the fifth night they sing themselves to sleep" {
  tune: List<Note> = each(
    [:mi, :sol, :mi, :re, :do],
    [:la, :sol, :mi, :re, :do],
    [:do, :do, :sol, :sol, :la, :la, :sol],
    [:sol, :mi],
    [:do],
  )
  var night = dusk_of(5, tune)
  sounds = listen(edit night)
  expect night.is_won() and night.notes_played == 0 and night.notes_carried == sounds.size
}

test "a litter that has heard nothing hums nothing, however drowsy" {
  var night = Night(9, helpers.blank_memories)
  expect night.youngster(:moss).is_drowsy()
  expect listen(edit night).is_empty()
}

test "cutting in on their singing isn't rushing" {
  var night = dusk_of(5)
  _ = night.play(:mi)
  expect listen(edit night, ticks: 20).size == 1
  expect night.play(:do) is some(sound) and not sound.turn.is_rushed
}

// The witness knows nothing of memories. It only watches who's awake as each note sounds.
type Witness {
  heard: Set<(Who, Note, Note)> = Set(),
  last: Note? = none,
  awake_since_last: List<Who> = [],
}

fn Witness.watch(edit self, sound: Sound?, before: Night, after: Night) {
  awake = Who.all.filter(who => after.youngster(who).is_awake())
  @awake_since_last.retain(who => awake.has(who))
  if after.last_note is none { @last = none }
  made = sound else return
  note = made.turn.note
  expect made.voices.all(who => awake.has(who))
  if @last is some(last) {
    expect made.voices.all(who => @heard.has((who, last, note)))
    for who in @awake_since_last { @heard.add((who, last, note)) }
  }

  // Someone whom the player's note wakes was asleep for it.
  @awake_since_last = awake.filter(who => not made.is_played or before.youngster(who).is_awake())
  @last = note
}

test "over many nights, nobody hums asleep, or hums a step that it slept through" (seed: u16) {
  set_time_limit(120s)
  var rng = random.new(seed), night = Night(5, helpers.blank_memories), witness = Witness {}
  var notes_hummed = 0
  for at in 0..150 {
    note = if rng.below(6) == 0 { Note.all[rng.below(5)] } else { lullaby[at % 5] }
    gap = [9, 9, 9, 9, 9, 9, 2, 60][rng.below(8)]
    for tick in 0..=gap {
      before = copy night
      sound = if tick == 0 { night.play(note) } else { night.tick() }
      witness.watch(sound, before, night)
      notes_hummed += sound?.voices.size else 0
    }

    if night.is_won() {
      night = night_after(night)
      witness = Witness { heard: witness.heard }
    }
  }

  expect notes_hummed > 0
}

test "a note from the player gives them their breath back" {
  var night = dusk_of(2)
  play_slowly(edit night, lullaby + lullaby + lullaby)
  expect listen(edit night, ticks: 50).size == 4 and night.is_out_of_breath()
  _ = night.play(:mi)
  expect listen(edit night, ticks: 100).size == 4
}

const little_burrow = first_songs[0]

test "once a song is taught, they begin with it, and four in five of their notes are due ones" {
  var night = diary_following(5).next_night(song: little_burrow)
  var hummed = List<Note>(), due_notes = 0
  for _ in 0..1800 {
    due = night.due_note()
    sound = night.tick() else continue
    hummed.push(sound.turn.note)
    if sound.turn.note == due { due_notes += 1 }
  }

  expect night.is_won() and hummed[..5] == lullaby and due_notes * 5 >= hummed.size * 4
}

test "until a song is taught, they hum just what they would with no song" {
  var diary = diary_following(5), fifth = diary.next_night(song: little_burrow)
  _ = listen(edit fifth)
  diary.record(fifth)
  var with_song = diary.next_night(song: first_songs[1]), without = diary.next_night()
  expect listen(edit with_song) == listen(edit without)
  expect with_song.is_won() and with_song.song_progress() == :played(0)
}

test "nobody hums a due note by a step that it hasn't heard" {
  var night = diary_following(5).next_night(song: little_burrow)
  expect night.litter.all(youngster => best_way_on(youngster, :la) == 0)
  play_slowly(edit night, [:mi, :sol])
  _ = night.play(:la)
  expect night.due_note() == :mi and listen(edit night, ticks: 40).is_empty()
  expect listen(edit night, ticks: 28).map(sound => sound.turn.note) == [:mi, :sol, :mi, :re]
}

test "they keep to a tangled song for 100 notes, and then sing themselves to sleep without it" {
  var night = diary_struggling_with(au_clair).next_night(song: au_clair)
  hummed = listen(edit night).map(sound => sound.turn.note)
  round = au_clair.notes
  expect hummed[..100]
    == (
      List.filled(5, round).flat_map(it => it) + [:do, :do, :do] + round + round + round + round
    )[..100]
  expect night.is_won() and 1400 <= night.ticks <= 1600
}

test "they're asleep before they can tire of any of the first three songs" {
  (place, ticks, notes) = each((0, 443, 47), (1, 479, 51), (2, 443, 47))
  var night = diary_following(5, song: first_songs[place]).next_night(song: first_songs[place])
  expect listen(edit night).size == notes and night.is_won() and night.ticks == ticks
}

test "as README.md says, few hands-off nights are unfinished after ten minutes" {
  set_time_limit(120s)
  var rng = random.new(1), with_song = 0, without = 0
  for _ in 0..2000 {
    notes = List.filled_by(3 + rng.below(14), _ => Note.all[rng.below(5)])
    song = Song { id: "drawn", name: "Drawn", notes }
    diary = diary_struggling_with(song)
    var night = diary.next_night(song: song), plain = diary.next_night()
    pass_time(edit night, 6000)
    pass_time(edit plain, 6000)
    if not night.is_won() { with_song += 1 }
    if not plain.is_won() { without += 1 }
  }

  expect (with_song, without) == (37, 29)
}
