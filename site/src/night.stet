// One night in the burrow, from the first note until all six are asleep.
import ./cast { Points, Who, full_drowsiness, ticks_a_second }
import ./memory { Memory }
import ./practice { Practice, Progress }
import ./promises {
  followed_fairly, hummed_fairly, is_fair, is_soothed_only_by_steps, is_taken_alone, learned_fairly,
  practiced_fairly, slept_fairly, soothed_fairly,
}
import ./singing
import ./song { Song }
import ./tune { Note, Step, Turn }
import ./youngster { Youngster, beat }

// A note that's played sooner than this after the one before is rushed.
const shortest_gap = 4

// A note that's played this long after the player's last is slow, unless the litter has hummed a
// long solo in between.
const slow_gap = 2 * ticks_a_second
const long_solo = 4

// A silence of this length ends the phrase.
pub const phrase_gap = 4 * ticks_a_second

// The litter waits this long for the player's next note before it carries on alone.
const polite_wait = 2 * ticks_a_second

// The litter tires of a taught song once it has hummed this many notes with none from the player.
const tiring_solo = 100

pub type NightNumber = Int where it >= 1

// A note that sounds in the burrow, and everyone who hums it.
pub data Sound { turn: Turn, is_played: Bool, voices: List<Who> }

// How many notes in a row the litter can hum without help, which is none once there's no limit.
pub table breath(number: NightNumber) -> Int? {
  1    => 0
  2    => 4
  3    => 8
  4    => 16
  else => none
}

pub type Night {
  pub readonly number: NightNumber,
  pub readonly litter: List<Youngster>,
  // What they knew when the night began, by which a diary can tell that it's one of its own.
  pub readonly memories_at_dusk: [Memory; 6],
  // This is none on a night with no song.
  pub readonly practice: Practice?,
  // The latest note of the phrase, from which the next one will make a step.
  pub readonly last_note: Note? = none,
  pub readonly ticks: Size = 0,
  pub readonly notes_played: Size = 0,
  // The notes that the litter has hummed by itself, in all and since the player's latest.
  pub readonly notes_carried: Size = 0,
  pub readonly solo: Size = 0,
  // The ticks since the latest note, whoever made it.
  pub readonly rest: Size = 0,
  // The tick of the player's latest note, and how many in a row have been slow, up to that one.
  played_at: Size = 0,
  slow_notes: Size = 0,
}
  // Each of the six is here once, in its own place.
  claim @litter.size == 6
  claim every place, youngster in @litter { Int(youngster.who) == place }
  claim every method {
    @number == old @number and @memories_at_dusk == old @memories_at_dusk
  }
  // Only `play` counts a played note, and only `tick` changes anything without one. So no other
  // method can change the burrow, and get round what those two promise.
  claim every pub method except [play] { @notes_played == old @notes_played }
  claim every pub method except [tick] {
    @notes_played > old @notes_played or identical(self, old self)
  }
  // Nothing undoes a win.
  claim every pub method {
    if old @is_won() { identical(self, old self) }
  }

pub fn Night.new(number: NightNumber, memories: [Memory; 6], practice: Practice? = none) -> Night {
  claim result.practice == practice
  claim result.last_note is none and result.memories_at_dusk == memories
  claim every place, youngster in result.litter {
    youngster.is_awake() and not youngster.caught_last_note and youngster.memory == memories[place]
  }

  litter = Who.all.map(who => Youngster(who, memories[Int(who)], drowsiness_at_dusk(who, number)))
  Night { number, litter, memories_at_dusk: memories, practice }
}

// Bedtime becomes a habit over the first five nights.
fn drowsiness_at_dusk(who: Who, number: NightNumber) -> Points { who.habit * min(number, 5) }

pub fn Night.youngster(self, who: Who) -> read Youngster { @litter[Int(who)] }

pub fn Night.sleepers(self) -> Int { @litter.count(youngster => youngster.is_asleep()) }

pub fn Night.notes_so_far(self) -> Int { @notes_played + @notes_carried }

pub fn Night.is_played_too_slowly(self) -> Bool { @slow_notes >= 3 and @solo < long_solo }

pub fn Night.is_won(self) -> Bool {
  claim result == every who: Who { @youngster(who).is_asleep() }

  @litter.all(youngster => youngster.is_asleep())
}

pub fn Night.due_note(self) -> Note? {
  if @is_won() { none } else { @practice?.due() }
}

// A round of theirs only makes tonight's song by heart once the night is won.
pub fn Night.song_progress(self) -> Progress? {
  claim (result is none) == (@practice is none)
  claim if @practice is some(it) {
    result
      == if it.progress == :taught and it.is_sung_unaided and @litter.all(one => one.is_asleep()) {
        Progress.by_heart(@number)
      } else {
        it.progress
      }
  }

  practice = try @practice
  is_newly_by_heart = practice.progress == :taught and practice.is_sung_unaided and @is_won()
  if is_newly_by_heart { :by_heart(@number) } else { practice.progress }
}

// Once the night is won, the keys make no sound, and nothing can wake the litter. A note
// `is_well_spaced` if it's known to have come well after the player's last, whatever the ticks say.
pub fn Night.play(edit self, note: Note, is_well_spaced: Bool = false) -> Sound? {
  claim (result is none) == old @is_won()
  claim if result is some(sound) { sound.is_played and sound.turn.note == note }
  claim if result is some(sound) { is_fair(sound, old self, self) }
  claim if result is some(sound) { soothed_fairly(sound.turn, old self, self) }
  claim followed_fairly(result, old self, self)
  claim learned_fairly(result, old self, self)
  claim practiced_fairly(result, old self, self)
  claim is_soothed_only_by_steps(result, old self, self)
  claim is_taken_alone(result, :instant, old self, self)
  claim hummed_fairly(result, 0, old self, self)
  claim slept_fairly(result, 0, old self, self)

  // A note is only rushed if it comes too soon after the player's last.
  claim if result is some(sound) {
    @rest == 0 and if sound.turn.is_rushed { old @rest < shortest_gap and old @notes_played > 0 }
  }

  claim if is_well_spaced and result is some(sound) { not sound.turn.is_rushed }

  // No note wins the night, so the page need only look for a win after a tick.
  claim @is_won() == old @is_won()

  if @is_won() { return none }

  // Cutting in on the litter's singing isn't rushing.
  is_rushed = not is_well_spaced and @notes_played > 0 and @solo == 0 and @rest < shortest_gap
  is_slow = @notes_played > 0 and @solo < long_solo and @ticks - @played_at >= slow_gap
  @slow_notes = if is_slow { @slow_notes + 1 } else { 0 }
  @played_at = @ticks
  @notes_played += 1
  @solo = 0
  @sound(Turn { from: @last_note, note, is_rushed })
}

// Returns the note that the litter begins to hum by itself at this tick, if it does.
pub fn Night.tick(edit self) -> Sound? {
  claim if old @is_won() { result is none and identical(self, old self) }
  claim if result is some(sound) { not sound.is_played and not sound.voices.is_empty() }
  claim if result is some(sound) { is_fair(sound, old self, self) }
  claim if result is some(sound) { soothed_fairly(sound.turn, old self, self) }
  claim followed_fairly(result, old self, self)
  claim learned_fairly(result, old self, self)
  claim practiced_fairly(result, old self, self)
  claim is_soothed_only_by_steps(result, old self, self)
  claim if not old @is_won() {
    is_taken_alone(result, :tick(old @rest + 1 >= phrase_gap), old self, self)
  }

  claim if not old @is_won() { hummed_fairly(result, 1, old self, self) }
  claim if not old @is_won() { slept_fairly(result, 1, old self, self) }
  claim if result is some(sound) { not sound.turn.is_rushed and @rest == 0 }
  claim if result is none and not old @is_won() { @rest == old @rest + 1 }

  // They heed the due note just when the song is taught, and until they've hummed 100 notes alone.
  claim before singing.choose_lead(_, _, _, due) {
    due
      == if old @practice is some(it) and it.progress is not :played(_) and old @solo < 100 {
        some(it.song.notes[it.place])
      } else {
        none
      }
  }

  // Only four seconds of silence let the next note off making a step from the latest one. The
  // figure is written out, since a shorter `phrase_gap` would let them hum any note after any
  // other.
  claim if result is none {
    @last_note == old @last_note or (@last_note is none and @rest >= 4 * ticks_a_second)
  }

  if @is_won() { return none }
  @ticks += 1
  @rest += 1
  is_silent = @rest >= phrase_gap
  @let_time_pass(is_silent)

  // The end of a phrase takes a tick of its own, and the next phrase can open at the one after.
  if is_silent and @last_note is not none {
    @last_note = none
    if edit @practice is some(practice) { practice.end_phrase() }
    return none
  }

  @carry_on()
}

fn Night.let_time_pass(edit self, is_silent: Bool) {
  // These claims are steps in the proof of `tick`'s, and add no rule. They say how the burrow
  // stands halfway through a tick, before any note that ends it.
  claim @last_note == old @last_note and @rest == old @rest and @practice == old @practice
  claim is_soothed_only_by_steps(none, old self, self)
  claim is_taken_alone(none, :tick(is_silent), old self, self)
  claim hummed_fairly(none, 1, old self, self) and slept_fairly(none, 1, old self, self)
  claim every who: Who {
    (was, now) = ((old self).youngster(who), @youngster(who))
    now.memory == was.memory
      and now.caught_last_note == (was.caught_last_note and now.is_awake())
      and (if now.is_awake() { was.nap_left <= 1 })
      and (if was.nap_left == 1 { now.is_awake() })
      and (if was.is_awake() { not now.is_sleeping_lightly() })
  }

  claim every who: Who {
    (was, now) = ((old self).youngster(who), @youngster(who))
    if was.is_awake() and was.drowsiness < full_drowsiness {
      now.is_awake()
        and now.is_fidgeting() == was.is_fidgeting()
        and now.drowsiness <= was.drowsiness
        and (is_silent or now.drowsiness == was.drowsiness)
    }
  }

  for edit youngster in @litter { youngster.tick(is_silent) }
}

pub fn Night.is_out_of_breath(self) -> Bool { breath(@number) is some(most) and @solo >= most }

// Tonight's song, if the litter has tired of it.
pub fn Night.tiresome_song(self) -> read Song? {
  practice = try @practice
  if practice.progress.is_taught() and @solo >= tiring_solo { practice.song } else { none }
}

// The litter only heeds the due note once the song is taught, and until it tires of it.
fn Night.taught_note(self) -> Note? {
  practice = try @practice
  if practice.progress.is_taught() and @tiresome_song() is none { practice.due() } else { none }
}

fn Night.carry_on(edit self) -> Sound? {
  if @is_out_of_breath() or @rest < (if @solo > 0 { beat } else { polite_wait }) { return none }
  lead = try singing.choose_lead(@litter, @last_note, @number, due: @taught_note())
  @notes_carried += 1
  @solo += 1
  @sound(lead.turn, lead: lead.who)
}

// Everyone hears the note. It's the player's unless a youngster leads it.
fn Night.sound(edit self, turn: Turn, lead: Who? = none) -> Sound {
  proved require if lead is some(who) { @youngster(who).can_hum(turn) }

  // These claims are steps in the proofs of `play`'s and `tick`'s, and add no rule. Some spell out
  // a part of a promise, since in a tick the whole promise also covers the time before the note.
  claim result.turn == turn and result.is_played == (lead is none)
  claim @last_note == turn.note and @rest == 0
  claim if lead is some(who) { result.voices.has(who) }
  claim every who in result.voices { (old self).youngster(who).can_hum(turn) }
  claim every who: Who {
    (was, now) = ((old self).youngster(who), @youngster(who))
    now.caught_last_note == was.is_awake()
      and if not was.is_sleeping_lightly() { now.nap_left == was.nap_left }
  }

  claim every who: Who {
    was = (old self).youngster(who)
    every step: Step {
      @youngster(who).memory.has_heard(step)
        == (was.memory.has_heard(step) or (was.caught_last_note and turn.step() == step))
    }
  }

  claim practiced_fairly(result, old self, self)
  claim soothed_fairly(turn, old self, self)
  claim is_soothed_only_by_steps(result, old self, self)
  claim is_taken_alone(result, :instant, old self, self)
  claim hummed_fairly(result, 0, old self, self) and slept_fairly(result, 0, old self, self)

  voices = Who.all.filter(who => who == lead or singing.joins_in(@youngster(who), turn, @number))
  sound = Sound { turn, is_played: lead is none, voices }
  for edit youngster in @litter { take_part(edit youngster, sound) }
  if edit @practice is some(practice) { practice.hear(turn, sound.is_played) }

  @last_note = turn.note
  @rest = 0
  sound
}

fn take_part(edit youngster: Youngster, sound: Sound) {
  proved require if sound.voices.has(youngster.who) { youngster.can_hum(sound.turn) }

  // These claims are steps in the proof of `Night.sound`'s, for one youngster at a time.
  claim youngster == promises.left_alone(old youngster, :instant, sound)
  claim promises.is_soothed_fairly(sound.turn, old youngster, youngster)
  claim youngster.caught_last_note == old youngster.is_awake()
  claim if not old youngster.is_sleeping_lightly() { youngster.nap_left == old youngster.nap_left }
  claim every step: Step {
    youngster.memory.has_heard(step)
      == (old youngster.memory.has_heard(step)
        or (old youngster.caught_last_note and sound.turn.step() == step))
  }

  if sound.voices.has(youngster.who) { youngster.start_humming(sound.turn) }
  youngster.hear(sound.turn)
}
