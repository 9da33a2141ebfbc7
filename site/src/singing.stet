// Who hums, and what the litter hums next when it's left to itself.
import ./cast { Who }
import ./tune { Note, Step, Turn }
import ./youngster { Youngster }

pub data Lead { who: Who, turn: Turn }

pub fn has_voice(youngster: Youngster, night_number: Int) -> Bool {
  night_number >= youngster.who.finds_voice
}

pub fn joins_in(youngster: Youngster, turn: Turn, night_number: Int) -> Bool {
  has_voice(youngster, night_number) and youngster.would_join_in(turn)
}

fn can_lead(youngster: Youngster, turn: Turn, night_number: Int) -> Bool {
  has_voice(youngster, night_number) and youngster.can_hum(turn)
}

fn best_way_on(youngster: Youngster, from: Note) -> Int {
  Note.all.map(to => youngster.memory.strength(Step { from, to })).max() else 0
}

// Picks the note that the litter hums next, and who leads it, as in rule 10 of README.md. `due` is
// none unless tonight's song is taught and they haven't tired of it.
pub fn choose_lead(
  litter: [Youngster],
  from: Note?,
  night_number: Int,
  due: Note? = none,
) -> Lead? {
  claim if result is some(lead) {
    lead.turn.from == from
      and not lead.turn.is_rushed
      and any singer in litter { singer.who == lead.who and singer.can_hum(lead.turn) }
  }

  // They hum whenever anyone can, and nobody can hum a note that comes earlier in the order.
  claim every singer in litter {
    every note: Note {
      if can_lead(singer, Turn { from, note }, night_number) {
        result is some(lead)
          and place_in_order(lead.turn, litter, due)
            <= place_in_order(Turn { from, note }, litter, due)
      }
    }
  }

  var best: Lead? = none, best_appeal = (0, (0, 0, 0))
  for place, singer in litter {
    invariant if best is some(lead) { best_appeal.0 == priority(lead.turn, litter, due) }

    for pitch, note in Note.all {
      invariant every at in 0..=place {
        every tried: Note {
          if (at < place or Int(tried) < pitch)
              and can_lead(litter[at], Turn { from, note: tried }, night_number) {
            best is not none and priority(Turn { from, note: tried }, litter, due) <= best_appeal.0
          }
        }
      }

      turn = Turn { from, note }
      if not can_lead(singer, turn, night_number) { continue }
      turn_appeal = (priority(turn, litter, due), appeal(singer, turn, litter))
      if best is none or turn_appeal > best_appeal {
        best = Lead { who: singer.who, turn }
        best_appeal = turn_appeal
      }
    }
  }

  best
}

spec fn place_in_order(turn: Turn, litter: [Youngster], due: Note?) -> Int {
  ends_fidgeting = any other in litter { other.reaction_to(turn) == :delighted }
  if turn.note == due and ends_fidgeting { return 1 }
  if ends_fidgeting { return 2 }
  if turn.note == due { 3 } else { 4 }
}

// A surprise for a fidgeting youngster outranks the due note, and a note that's both is best.
fn priority(turn: Turn, litter: [Youngster], due: Note?) -> Int {
  is_surprise = litter.any(other => other.reaction_to(turn) == :delighted)
  (if is_surprise { 2 } else { 0 }) + (if turn.note == due { 1 } else { 0 })
}

// Settles a tie between turns of the same `priority`, which are either all surprises or none. The
// best surprise is the one that the fidgeter knows least. Of other steps, it's the tune as the
// drowsiest singer knows it, and failing that, any step that's half remembered.
fn appeal(singer: Youngster, turn: Turn, litter: [Youngster]) -> (Int, Int, Int) {
  step = turn.step() else return (0, singer.drowsiness, best_way_on(singer, turn.note))
  if litter.first_where(other => other.reaction_to(turn) == :delighted) is some(fidgeter) {
    return (0, -fidgeter.memory.strength(step), singer.drowsiness)
  }

  // Where the tune forks, the weaker branch is the one that wasn't taken last time. Choosing it
  // gives back the whole tune, where choosing the stronger would wear a rut round one loop of it.
  strength = singer.memory.strength(step)
  if singer.memory.expects(step) { return (1, singer.drowsiness, -strength) }
  (0, strength, singer.drowsiness)
}
