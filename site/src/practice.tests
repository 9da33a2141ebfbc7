import random
import ./diary { Diary }
import ./diaries { diary_struggling_with }
import ./helpers { key_to_follow }
import ./night { Night, Sound }
import ./singing
import ./song { first_songs }

// In a script, "mi" is played, "mi!" is rushed, "(mi)" is hummed and "." ends the phrase.
fn after(script: Str, progress: Progress) -> Practice {
  var practice = Practice(first_songs[0], progress)
  for word in script.words() {
    if word == "." {
      practice.end_phrase()
      continue
    }

    note = Note.all.first_where(it => word.contains(it.name)) else panic("{word} isn't a note")
    practice.hear(Turn { from: none, note, is_rushed: word.has('!') }, not word.has('('))
  }

  practice
}

test "only the due note moves the song on, unrushed, whoever makes it" {
  (script, place) = each(
    ("mi sol la", 2),
    ("mi sol la mi re!", 3),
    ("mi (sol) (la) (mi) re", 4),
    ("mi sol mi re do mi", 1),
    ("mi sol mi .", 0),
  )

  expect after(script, :played(0)).place == place
}

test "a round is mine if I played all its due notes, and the third makes the song taught" {
  (script, progress) = each(
    ("mi sol mi re", Progress.played(0)),
    ("mi sol mi re do", :played(1)),
    ("mi la sol (do) mi! mi re do", :played(1)),
    ("(mi) sol mi re do", :played(0)),
    ("mi sol mi re (do)", :played(0)),
    ("mi sol . mi re do", :played(0)),
    ("mi (sol) mi re do mi sol mi re do", :played(1)),
    ("mi sol mi re do . mi sol mi re do mi sol mi re", :played(2)),
    ("mi sol mi re do . mi sol mi re do mi sol mi re do", :taught),
  )

  expect after(script, :played(0)).progress == progress
}

test "a round is theirs if I played nothing from its first note to its last" {
  (script, is_theirs) = each(
    ("(mi) (sol) (mi) (re) (do)", true),
    ("la (mi) (sol) (la) (mi) (re) (do) la", true),
    ("(mi) (sol) (mi) (re)", false),
    ("mi (sol) (mi) (re) (do)", false),
    ("(mi) (sol) la (mi) (re) (do)", false),
    ("(mi) (sol) (mi) (re) do", false),
    ("(mi) (sol) . (mi) (re) (do)", false),
    ("mi (sol) (mi) (re) (do) (mi)", false),
  )

  expect after(script, :taught).is_sung_unaided == is_theirs
}

test "a round of theirs doesn't count if the song is only taught afterward" {
  practice = after("(mi) (sol) (mi) (re) (do) mi sol mi re do", :played(2))
  expect practice.progress == :taught and not practice.is_sung_unaided
}

// The witness keeps every note of the round so far, and judges it by the rules' own words.
type Witness {
  notes: List<Note>,
  round: List<(Sound, Bool)> = [],
  my_rounds: Int = 0,
  has_their_round: Bool = false,
  hummed_alone: Int = 0,
}

fn Witness.due(self) -> Note { @notes[@round.count(((_, was_due)) => was_due)] }

fn Witness.hear(edit self, sound: Sound) {
  @hummed_alone = if sound.is_played { 0 } else { @hummed_alone + 1 }
  is_due = sound.turn.note == @due() and not sound.turn.is_rushed
  if is_due or not @round.is_empty() { @round.push((sound, is_due)) }
  if @round.count(((_, was_due)) => was_due) < @notes.size { return }
  if @round.all(((made, was_due)) => made.is_played or not was_due) { @my_rounds += 1 }
  if @my_rounds >= 3 and @round.all(((made, _)) => not made.is_played) { @has_their_round = true }
  @round = []
}

// The note that they ought to hum, if they hum one at this night's next tick.
fn Witness.foretell(self, night: Night) -> Note? {
  var litter = night.litter
  for edit youngster in litter { youngster.tick(night.rest + 1 >= 40) }
  usual = (try singing.choose_lead(litter, night.last_note, night.number)).turn.note
  hummable = Note.all.filter(
    note => litter.any(
      one => singing.has_voice(one, night.number)
        and one.can_hum(Turn { from: night.last_note, note })
    )
  )
  surprises = hummable.filter(
    note => litter.any(one => one.reaction_to(Turn { from: night.last_note, note }) == :delighted)
  )

  // With no song they already choose a surprise whenever there is one.
  takes_due = if surprises.is_empty() { hummable.has(@due()) } else { surprises.has(@due()) }
  if @my_rounds >= 3 and @hummed_alone < 100 and takes_due { @due() } else { usual }
}

test "over many nights, any song's due note, singing and progress are as a witness says" (
  seed: u16,
) {
  set_time_limit(120s)
  var rng = random.new(seed), diary = Diary(), by_heart_since: Int? = none
  notes = List.filled_by(3 + rng.below([3, 14][rng.below(2)]), _ => Note.all[rng.below(5)])
  song = Song { id: "drawn", name: "Drawn", notes }
  var kept_rounds = 0
  for _ in 0..4 {
    var night = diary.next_night(song: song), witness = Witness { notes, my_rounds: kept_rounds }
    var until_played = 0, silence = 0

    // A night that takes longer than this is given up, as by a reload.
    while not night.is_won() and night.ticks < 1000 {
      expect night.due_note() == witness.due()
      var sound: Sound? = none
      if until_played == 0 {
        sound =
          night.play(if rng.below(12) == 0 { Note.all[rng.below(5)] } else { key_to_follow(night) })
        until_played = if rng.below(8) == 0 { [2, 25, 45, 90][rng.below(4)] } else { 9 }
      } else {
        before = copy night
        sound = night.tick()
        if sound is some(hummed) { expect hummed.turn.note == witness.foretell(before) }
        until_played -= 1
      }

      silence = if sound is none { silence + 1 } else { 0 }
      if sound is some(made) { witness.hear(made) }
      if silence == 40 { witness.round = [] }
    }

    diary.record(night)
    if night.is_won() {
      kept_rounds = witness.my_rounds
      if witness.has_their_round and by_heart_since is none { by_heart_since = night.number }
    }

    expect diary.progress(song) == match by_heart_since {
      some(number) => Progress.by_heart(number)
      none => if kept_rounds >= 3 { :taught } else { :played(kept_rounds) }
    }
  }
}

test "left alone for long, they sing any song as the witness says, and as with none once tired" (
  seed: u16,
) {
  set_time_limit(120s)
  var rng = random.new(seed)
  notes = List.filled_by(10 + rng.below(7), _ => Note.all[rng.below(5)])
  song = Song { id: "drawn", name: "Drawn", notes }
  diary = diary_struggling_with(song)
  my_rounds = if diary.progress(song) is :played(rounds) { rounds } else { 3 }
  var night = diary.next_night(song: song), witness = Witness { notes, my_rounds }

  // One note of mine comes before or after they tire.
  played_at = 600 + rng.below(900)
  while not night.is_won() and night.ticks < 2500 {
    expect night.due_note() == witness.due()
    if night.ticks == played_at and night.play(witness.due()) is some(made) { witness.hear(made) }
    before = copy night
    if night.tick() is some(hummed) {
      expect hummed.turn.note == witness.foretell(before)
      witness.hear(hummed)
    }

    if night.rest == 40 { witness.round = [] }
  }
}
