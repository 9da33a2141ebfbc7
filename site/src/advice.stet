// Reads the state of the burrow, and says what would help.
import ./cast { Who, full_drowsiness, ticks_a_second }
import ./diary { Diary }
import ./night { Night, Sound, phrase_gap }
import ./practice { rounds_to_teach }
import ./promises
import ./singing
import ./song { Song }
import ./tune { Note, Turn }
import ./words
import ./youngster { Reaction, Youngster }

// A night that lasts this long usually has a tune that forks too many ways to be learned.
const getting_late = 120 * ticks_a_second

// Those who would have this reaction if the note came next, without being rushed.
pub fn who_would_be(reaction: Reaction, note: Note, night: Night) -> List<Who> {
  claim every who: Who {
    result.has(who)
      == (night.youngster(who).is_awake()
        and night.youngster(who).reaction_to(Turn { from: night.last_note, note }) == reaction)
  }

  turn = Turn { from: night.last_note, note }
  those(night, youngster => youngster.is_awake() and youngster.reaction_to(turn) == reaction)
}

pub fn has_star(note: Note, night: Night) -> Bool {
  not who_would_be(:delighted, note, night).is_empty()
}

// The marks on a key in words, for those who can't see them.
pub fn marks_in_words(note: Note, night: Night) -> Text? {
  var sentences = List<Text>()
  if night.due_note() == note { sentences.push("Next in the song.") }
  for (verb, reaction) in [("Surprises", Reaction.delighted), ("Soothes", Reaction.soothed)] {
    marked = who_would_be(reaction, note, night)
    if not marked.is_empty() { sentences.push("{verb} {words.names(marked)}.") }
  }

  if sentences.is_empty() { none } else { sentences.join(" ") }
}

fn those(night: Night, matches: fn(Youngster) -> Bool) -> List<Who> {
  Who.all.filter(who => matches(night.youngster(who)))
}

// Asks for tonight's song, if it isn't taught yet.
fn lesson(night: Night) -> Text? {
  practice = try night.practice
  :played(rounds) = practice.progress else return none
  "Teach them {practice.song.name}: slowly play each key marked ♪. Played {rounds} of {rounds_to_teach} times."
}

pub fn at_dusk(night: Night, diary: Diary, songs: [Song]) -> Text {
  if lesson(night) is some(text) { return "{words.dusk_before_lesson(night.number)} {text}" }
  usual = words.dusk(night.number)
  if night.number == 5 and night.practice is some(practice) {
    if practice.progress is :by_heart(_) { return words.full_moon("they know the tune by heart") }
    return words.full_moon("they've been taught {practice.song.name}")
  }

  if night.number < 6 or night.practice?.progress == :taught { return usual }
  next = songs.first_where(song => diary.progress(song) is not :by_heart(_)) else return usual
  "{usual} Try {next.name}, in the Songbook."
}

pub fn advice(night: Night) -> Text {
  if night.litter.any(youngster => youngster.reaction == :hurried) {
    return "Slower! A lullaby wants about one note a second."
  }

  if night.solo > 0 and night.is_out_of_breath() {
    return "That's as far as they can go alone tonight. Take up the tune again."
  }

  if night.rest > phrase_gap {
    return "It's gone quiet, and their drowsiness is wearing off. Play on."
  }

  if night.solo == 0 and about_fidgeting(night) is some(text) { return text }
  if night.is_played_too_slowly() {
    return "A little quicker! A lullaby wants about one note a second."
  }

  if night.notes_so_far() == 0 { return lesson(night) else "Hush…" }
  if night.solo > 0 and night.ticks >= getting_late {
    return "It's getting late, and they could use your help. Play a key to take the tune back."
  }

  if night.tiresome_song() is some(song) {
    return "They've tired of {song.name}, and are singing their own way."
  }

  if night.solo > 0 {
    return "They're carrying the tune. {lesson(night) else "Listen, or play a key to take it back."}"
  }

  about_progress(night)
}

fn about_fidgeting(night: Night) -> Text? {
  fidgeters = those(night, youngster => youngster.is_fidgeting())
  if fidgeters.is_empty() { return none }
  at_risk =
    those(night, youngster => youngster.is_sleeping_lightly() and not youngster.who.is_curious())
  warning = if at_risk.is_empty() {
    ""
  } else {
    " But {words.are(at_risk)} stirring, and might be woken by it."
  }

  starred = Note.all.filter(note => has_star(note, night)).map(note => note.name)
  keys = if starred.is_empty() { "" } else { ": {words.listed(starred, "or")}" }
  "{words.are(fidgeters)} fidgeting. Play a key marked ✦ for a surprise{keys}.{warning}"
}

fn about_lateness(night: Night) -> Text {
  simpler = "A simple tune is easier to follow, such as {words.suggested_tune}."
  song = night.practice?.song else return "It's getting late. {simpler}"
  if lesson(night) is some(text) { return "It's getting late. {text}" }
  if song.is_tangled() {
    return "It's getting late, and {song.name} may be too tangled. {simpler}"
  }

  "It's getting late. Keep playing {song.name}."
}

fn about_progress(night: Night) -> Text {
  if night.ticks >= getting_late { return about_lateness(night) }
  awake = those(night, youngster => youngster.is_awake())
  if lesson(night) is some(text) {
    return if awake.size <= 2 { "Only {words.are(awake)} still awake. {text}" } else { text }
  }

  singers =
    those(night, youngster => youngster.is_drowsy() and singing.has_voice(youngster, night.number))
  if not singers.is_empty() {
    return "{words.are(singers)} drowsy enough to hum. Try lifting your hands."
  }

  if awake.size <= 2 {
    return "Only {words.are(awake)} still awake. Keep the tune simple, before the others' naps run out."
  }

  if night.number == 1
      and not night.litter.any(youngster => youngster.is_drowsy() or youngster.is_asleep()) {
    if night.practice is some(it) { return "They're learning. Keep playing {it.song.name}." }
    return "They're learning. Keep repeating a few notes, such as {words.suggested_tune}."
  }

  "Keep going. The dots on each key show who it would soothe next."
}

// The marks on a key say what its note would do, unless it's rushed.
pub proof fn marks_foretell(night: Night, note: Note, who: Who) {
  (after, made) = (after_playing(night, note).0, after_playing(night, note).1)
  claim if made is some(sound) and not sound.turn.is_rushed {
    is_foretold(
      who_would_be(:soothed, note, night).has(who),
      who_would_be(:delighted, note, night).has(who),
      night.youngster(who),
      after.youngster(who),
    )
  }

  if made is some(sound) { reaction_foretells(night.youngster(who), sound) }
}

proof fn reaction_foretells(was: Youngster, sound: Sound) {
  claim is_foretold(
    was.is_awake() and was.reaction_to(sound.turn) == :soothed,
    was.is_awake() and was.reaction_to(sound.turn) == :delighted,
    was,
    promises.left_alone(was, :instant, sound),
  )
}

// A youngster has a mark just if it gets drowsier, and that's a star just if it stops fidgeting.
spec fn is_foretold(is_dotted: Bool, is_starred: Bool, was: Youngster, now: Youngster) -> Bool {
  is_dotted == (was.is_awake() and now.reaction == :soothed)
    and is_starred == (was.is_fidgeting() and not now.is_fidgeting())
    and if was.drowsiness < full_drowsiness {
      (is_dotted or is_starred) == (now.drowsiness > was.drowsiness)
    }
}

spec fn after_playing(night: Night, note: Note) -> (Night, Sound?) {
  var after = night
  made = after.play(note)
  (after, made)
}
