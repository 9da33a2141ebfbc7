// The marks on the keys, and the proof that they foretell what a note would do.
import ./cast { Who, full_drowsiness }
import ./night { Night, Sound }
import ./promises
import ./tune { Note, Turn }
import ./words
import ./youngster { Reaction, Youngster }

// Those who would have this reaction if the note came next, without being rushed.
pub fn who_would_be(reaction: Reaction, note: Note, night: Night) -> List<Who> {
  claim every who: Who {
    result.has(who)
      == (night.youngster(who).is_awake()
        and night.youngster(who).reaction_to(Turn { from: night.last_note, note }) == reaction)
  }

  turn = Turn { from: night.last_note, note }
  Who.all.filter(who => {
    youngster = night.youngster(who)
    youngster.is_awake() and youngster.reaction_to(turn) == reaction
  })
}

pub fn has_star(note: Note, night: Night) -> Bool {
  not who_would_be(:delighted, note, night).is_empty()
}

// The marks on a key in words, for those who can't see them.
pub fn marks_in_words(note: Note, night: Night) -> Text? {
  var sentences = List<Text>()
  if night.due_note() == note { sentences.push("Next in the song.") }
  for (verb, reaction) in [("Surprises", Reaction.delighted), ("Soothes", Reaction.soothed)] {
    marked = who_would_be(reaction, note, night)
    if not marked.is_empty() { sentences.push("{verb} {words.names(marked)}.") }
  }

  if sentences.is_empty() { none } else { sentences.join(" ") }
}

// Rule 7 of README.md: the marks on a key say what its note would do, unless it's rushed.
pub proof fn marks_foretell(night: Night, note: Note, who: Who) {
  (after, made) = (after_playing(night, note).0, after_playing(night, note).1)
  claim if made is some(sound) and not sound.turn.is_rushed {
    is_foretold(
      who_would_be(:soothed, note, night).has(who),
      who_would_be(:delighted, note, night).has(who),
      night.youngster(who),
      after.youngster(who),
    )
  }

  if made is some(sound) { reaction_foretells(night.youngster(who), sound) }
}

proof fn reaction_foretells(was: Youngster, sound: Sound) {
  claim is_foretold(
    was.is_awake() and was.reaction_to(sound.turn) == :soothed,
    was.is_awake() and was.reaction_to(sound.turn) == :delighted,
    was,
    promises.left_alone(was, :instant, sound),
  )
}

// A youngster has a mark just if it gets drowsier, and that's a star just if it stops fidgeting.
spec fn is_foretold(is_dotted: Bool, is_starred: Bool, was: Youngster, now: Youngster) -> Bool {
  is_dotted == (was.is_awake() and now.reaction == :soothed)
    and is_starred == (was.is_fidgeting() and not now.is_fidgeting())
    and if was.drowsiness < full_drowsiness {
      (is_dotted or is_starred) == (now.drowsiness > was.drowsiness)
    }
}

spec fn after_playing(night: Night, note: Note) -> (Night, Sound?) {
  var after = night
  made = after.play(note)
  (after, made)
}
