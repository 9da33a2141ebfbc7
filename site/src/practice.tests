import ./song { first_songs }

// In a script, "mi" is played, "mi!" is rushed, "(mi)" is hummed and "." ends the phrase.
fn after(script: Str, progress: Progress) -> Practice {
  var practice = Practice(first_songs[0], progress)
  for word in script.words() {
    if word == "." {
      practice.end_phrase()
      continue
    }

    note = Note.all.first_where(it => word.contains(it.name)) else panic("{word} isn't a note")
    practice.hear(Turn { from: none, note, is_rushed: word.has('!') }, not word.has('('))
  }

  practice
}

test "only the due note moves the song on, unrushed, whoever makes it" {
  (script, place) = each(
    ("mi sol la", 2),
    ("mi sol la mi re!", 3),
    ("mi (sol) (la) (mi) re", 4),
    ("mi sol mi re do mi", 1),
    ("mi sol mi .", 0),
  )

  expect after(script, :played(0)).place == place
}

test "a round is mine if I played all its due notes, and the third makes the song taught" {
  (script, progress) = each(
    ("mi sol mi re", Progress.played(0)),
    ("mi sol mi re do", :played(1)),
    ("mi la sol (do) mi! mi re do", :played(1)),
    ("(mi) sol mi re do", :played(0)),
    ("mi sol mi re (do)", :played(0)),
    ("mi sol . mi re do", :played(0)),
    ("mi (sol) mi re do mi sol mi re do", :played(1)),
    ("mi sol mi re do . mi sol mi re do mi sol mi re", :played(2)),
    ("mi sol mi re do . mi sol mi re do mi sol mi re do", :taught),
  )

  expect after(script, :played(0)).progress == progress
}

test "a round is theirs if I played nothing from its first note to its last" {
  (script, is_theirs) = each(
    ("(mi) (sol) (mi) (re) (do)", true),
    ("la (mi) (sol) (la) (mi) (re) (do) la", true),
    ("(mi) (sol) (mi) (re)", false),
    ("mi (sol) (mi) (re) (do)", false),
    ("(mi) (sol) la (mi) (re) (do)", false),
    ("(mi) (sol) (mi) (re) do", false),
    ("(mi) (sol) . (mi) (re) (do)", false),
    ("mi (sol) (mi) (re) (do) (mi)", false),
  )

  expect after(script, :taught).is_sung_unaided == is_theirs
}

test "a round of theirs doesn't count if the song is only taught afterward" {
  practice = after("(mi) (sol) (mi) (re) (do) mi sol mi re do", :played(2))
  expect practice.progress == :taught and not practice.is_sung_unaided
}
