// Reads the state of the burrow during a night, and says what would help. In each function here,
// the first sentence that applies is the one that's said.
import ./cast { Who, ticks_a_second }
import ./marks { has_star }
import ./night { Night, phrase_gap }
import ./practice { rounds_to_teach }
import ./singing
import ./tune { Note }
import ./words
import ./youngster { Youngster }

// A night that lasts this long usually has a tune that forks too many ways to be learned.
const getting_late = 120 * ticks_a_second

pub const suggested_tune = "mi, sol, mi, re, do"
const carrying_the_tune = "They're carrying the tune."

pub fn advice(night: Night) -> Text {
  warning(night) else while_teaching(night) else encouragement(night)
}

fn warning(night: Night) -> Text? {
  if night.litter.any(youngster => youngster.reaction == :hurried) {
    return "Slower! A lullaby wants about one note a second."
  }

  if night.solo > 0 and night.is_out_of_breath() {
    return "That's as far as they can go alone tonight. Take up the tune again."
  }

  if night.rest > phrase_gap {
    return "It's gone quiet, and their drowsiness is wearing off. Play on."
  }

  if night.solo == 0 and about_fidgeting(night) is some(text) { return text }
  if night.is_played_too_slowly() {
    return "A little quicker! A lullaby wants about one note a second."
  }

  if night.solo > 0 and is_late(night) {
    return "It's getting late, and they could use your help. Play a key to take the tune back."
  }

  none
}

fn about_fidgeting(night: Night) -> Text? {
  fidgeters = those(night, youngster => youngster.is_fidgeting())
  if fidgeters.is_empty() { return none }
  at_risk =
    those(night, youngster => youngster.is_sleeping_lightly() and not youngster.who.is_curious())
  caution = if at_risk.is_empty() {
    ""
  } else {
    " But {words.are(at_risk)} stirring, and might be woken by it."
  }

  starred = Note.all.filter(note => has_star(note, night)).map(note => note.name)
  keys = if starred.is_empty() { "" } else { ": {words.listed(starred, "or")}" }
  "{words.are(fidgeters)} fidgeting. Play a key marked ✦ for a surprise{keys}.{caution}"
}

// Asks for tonight's song, if it isn't taught yet.
pub fn lesson(night: Night) -> Text? {
  practice = try night.practice
  :played(rounds) = practice.progress else return none
  "Teach them {practice.song.name}: slowly play each key marked ♪. Played {rounds} of {rounds_to_teach} times."
}

// Until the song is taught, the lesson takes the place of anything else to try.
fn while_teaching(night: Night) -> Text? {
  request = try lesson(night)
  if night.notes_so_far() == 0 { return request }
  if night.solo > 0 { return "{carrying_the_tune} {request}" }
  if is_late(night) { return "It's getting late. {request}" }
  if last_ones_awake(night) is some(news) { return "{news} {request}" }
  request
}

// This is for a night with no song, or with one that's taught.
fn encouragement(night: Night) -> Text {
  if night.notes_so_far() == 0 { return "Hush…" }
  if night.tiresome_song() is some(song) {
    return "They've tired of {song.name}, and are singing their own way."
  }

  if night.solo > 0 {
    return "{carrying_the_tune} Listen, or play a key to take it back."
  }

  if is_late(night) { return about_lateness(night) }
  singers =
    those(night, youngster => youngster.is_drowsy() and singing.has_voice(youngster, night.number))
  if not singers.is_empty() {
    return "{words.are(singers)} drowsy enough to hum. Try lifting your hands."
  }

  if last_ones_awake(night) is some(news) {
    return "{news} Keep the tune simple, before the others' naps run out."
  }

  if night.number == 1
      and not night.litter.any(youngster => youngster.is_drowsy() or youngster.is_asleep()) {
    if night.practice is some(it) { return "They're learning. Keep playing {it.song.name}." }
    return "They're learning. Keep repeating a few notes, such as {suggested_tune}."
  }

  "Keep going. The dots on each key show who it would soothe next."
}

fn about_lateness(night: Night) -> Text {
  simpler = "A simple tune is easier to follow, such as {suggested_tune}."
  song = night.practice?.song else return "It's getting late. {simpler}"
  if song.is_tangled() {
    return "It's getting late, and {song.name} may be too tangled. {simpler}"
  }

  "It's getting late. Keep playing {song.name}."
}

fn last_ones_awake(night: Night) -> Text? {
  awake = those(night, youngster => youngster.is_awake())
  if awake.size <= 2 { "Only {words.are(awake)} still awake." } else { none }
}

fn is_late(night: Night) -> Bool { night.ticks >= getting_late }

fn those(night: Night, matches: fn(Youngster) -> Bool) -> List<Who> {
  Who.all.filter(who => matches(night.youngster(who)))
}
