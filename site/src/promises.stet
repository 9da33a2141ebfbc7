// What a night promises about each note and each tick, in the words that its claims use. Each of
// these compares the burrow before and after, and `sound` is the note that came between, if any.
//
// The rules go by their numbers in README.md. `Night.play` and `Night.tick` claim all of these.
//
//   Rule 1, only steps heard awake are hummed:  is_fair, followed_fairly, learned_fairly
//   Rule 2, each is soothed in its own way:     soothed_fairly, is_soothed_only_by_steps,
//                                               is_taken_alone
//   Rule 3, sleepers are silent:                is_fair, hummed_fairly, slept_fairly
//   Rule 9, the due note and the rounds:        practiced_fairly
//
// Rule 4, about the win, is claimed in night.stet and diary.stet themselves.
import ./cast { Who, full_drowsiness, ticks_a_second }
import ./night { Night, Sound }
import ./practice { Practice, Progress }
import ./tune { Note, Step, Turn }
import ./youngster { Hum, Youngster, beat }

// A sound is fair if it follows the latest note, and if each voice in it is awake and had already
// heard that step. A note that opens a phrase has to begin a step that its singers had heard.
pub spec fn is_fair(sound: Sound, before: Night, after: Night) -> Bool {
  sound.turn.from == before.last_note
    and after.last_note == sound.turn.note
    and every who in sound.voices {
      was_awake_for(sound, before.youngster(who), after.youngster(who))
        and match sound.turn.step() {
          some(step) => before.youngster(who).memory.has_heard(step)
          none => any to: Note {
            before.youngster(who).memory.has_heard(Step { from: sound.turn.note, to })
          }
        }
    }
}

// Someone whom a note wakes was asleep for it. The litter's own notes come at the end of a tick, so
// someone whose nap runs out at that tick is just in time.
pub spec fn was_awake_for(sound: Sound, before: Youngster, after: Youngster) -> Bool {
  after.is_awake() and (before.is_awake() or (not sound.is_played and before.nap_left == 1))
}

// `caught_last_note` means that a youngster was awake for the latest note, and has been ever since.
// The other promises rely on that to say who was awake for the whole of a step.
pub spec fn followed_fairly(sound: Sound?, before: Night, after: Night) -> Bool {
  every who: Who {
    (was, now) = (before.youngster(who), after.youngster(who))
    now.caught_last_note == match sound {
      some(made) => was_awake_for(made, was, now)
      none => was.caught_last_note and now.is_awake()
    }
  }
}

// A youngster forgets nothing, and learns the step that has just sounded if it was awake for both
// of its notes.
pub spec fn learned_fairly(sound: Sound?, before: Night, after: Night) -> Bool {
  every who: Who {
    (was, now) = (before.youngster(who), after.youngster(who))
    every step: Step {
      now.memory.has_heard(step)
        == (was.memory.has_heard(step)
          or (sound is some(made)
            and made.turn.step() == step
            and was.caught_last_note
            and was_awake_for(made, was, now)))
    }
  }
}

// Whether a wakeful youngster gets drowsier depends on nobody else. It does if it expected the
// step, unless it's fidgeting, when it does if it didn't.
pub spec fn soothed_fairly(turn: Turn, before: Night, after: Night) -> Bool {
  every who: Who {
    is_soothed_fairly(turn, before.youngster(who), after.youngster(who))
  }
}

pub spec fn is_soothed_fairly(turn: Turn, was: Youngster, now: Youngster) -> Bool {
  if was.is_awake() and was.drowsiness < full_drowsiness {
    (now.drowsiness > was.drowsiness)
      == (not turn.is_rushed
        and was.caught_last_note
        and turn.step() is some(step)
        and was.memory.expects(step) != was.is_fidgeting())
  }
}

// Time alone never soothes. Nobody gets drowsier but by a step that it was awake for, and nobody
// drops off who wasn't already as drowsy as can be.
pub spec fn is_soothed_only_by_steps(sound: Sound?, before: Night, after: Night) -> Bool {
  every who: Who {
    (was, now) = (before.youngster(who), after.youngster(who))
    (if now.is_asleep() { was.drowsiness == full_drowsiness })
      and if now.drowsiness > was.drowsiness {
        sound is some(made) and made.turn.from is not none and was.caught_last_note
      }
  }
}

// The time that passes in one call.
pub type Time = instant | tick(is_silent: Bool)

// Each youngster ends up just as it would have if it had been alone in the burrow, with the same
// time passing and the same note to hear, once. So nobody else's memory or mood comes into it.
pub spec fn is_taken_alone(sound: Sound?, time: Time, before: Night, after: Night) -> Bool {
  every who: Who {
    after.youngster(who) == left_alone(before.youngster(who), time, sound)
  }
}

pub spec fn left_alone(youngster: Youngster, time: Time, sound: Sound?) -> Youngster {
  var alone = youngster
  if time is :tick(is_silent) { alone.tick(is_silent) }
  made = sound else return alone
  if made.voices.has(alone.who) and alone.can_hum(made.turn) { alone.start_humming(made.turn) }
  alone.hear(made.turn)
  alone
}

// Each voice hums for a whole beat, and is awake throughout. Nobody else begins to hum.
pub spec fn hummed_fairly(sound: Sound?, ticks: Int, before: Night, after: Night) -> Bool {
  every who: Who {
    (was, now) = (before.youngster(who), after.youngster(who))
    if sound is some(made) and made.voices.has(who) {
      now.is_awake() and now.hum == Hum { turn: made.turn, ticks_left: beat }
    } else if was.hum is some(hum) and hum.ticks_left > ticks {
      now.is_awake()
        and now.hum is some(rest)
        and rest.turn == hum.turn
        and rest.ticks_left == hum.ticks_left - ticks
    } else {
      now.hum is none
    }
  }
}

// A nap runs down with the time. Only a note cuts it short, only in light sleep, and never an
// unhurried step that the sleeper expects.
pub spec fn slept_fairly(sound: Sound?, ticks: Int, before: Night, after: Night) -> Bool {
  every who: Who {
    was = before.youngster(who)
    nap_left = was.nap_left - ticks
    if was.is_asleep() and after.youngster(who).nap_left != nap_left {
      nap_left <= who.light_sleep * ticks_a_second
        and after.youngster(who).is_awake()
        and sound is some(made)
        and (made.turn.is_rushed
          or (made.turn.step() is some(step) and not was.memory.expects(step)))
    }
  }
}

// A night keeps its song. Only a note moves it on, and only the end of a phrase takes it back.
pub spec fn practiced_fairly(sound: Sound?, before: Night, after: Night) -> Bool {
  was = before.practice else return after.practice is none
  now = after.practice else return false
  match sound {
    some(made) => is_moved_on_fairly(made.turn, made.is_played, was, now)
    none => if after.last_note == before.last_note { now == was } else { is_taken_back(was, now) }
  }
}

pub spec fn is_taken_back(was: Practice, now: Practice) -> Bool {
  has_same_gains(was, now) and now.place == 0
}

spec fn has_same_gains(was: Practice, now: Practice) -> Bool {
  now.song == was.song
    and now.progress == was.progress
    and now.is_sung_unaided == was.is_sung_unaided
}

// A round is the player's if the player played each due note, and the litter's if it hummed each
// with no played note in between.
pub spec fn is_moved_on_fairly(turn: Turn, is_played: Bool, was: Practice, now: Practice) -> Bool {
  last = was.song.notes.size - 1
  moves = if not turn.is_rushed and turn.note == was.song.notes[was.place] { 1 } else { 0 }
  if was.place + moves <= last {
    return has_same_gains(was, now)
      and now.place == was.place + moves
      and now.played == was.played + (if is_played { moves } else { 0 })
      and now.hummed == if is_played { 0 } else { was.hummed + moves }
  }

  is_mine = is_played and was.played == last
  is_theirs = not is_played and was.hummed == last
  now.song == was.song
    and now.place == 0
    and now.progress == (if is_mine { one_round_on(was.progress) } else { was.progress })
    and now.is_sung_unaided
      == (was.is_sung_unaided or (is_theirs and was.progress is not :played(_)))
}

spec fn one_round_on(progress: Progress) -> Progress {
  match progress {
    :played(0) => :played(1)
    :played(1) => :played(2)
    :played(2) => :taught
    else => progress
  }
}
