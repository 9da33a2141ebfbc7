// Who hums, and what the litter hums next when it's left to itself.
import ./cast { Who }
import ./tune { Note, Step, Turn }
import ./youngster { Youngster }

pub data Lead { who: Who, turn: Turn }

pub fn has_voice(youngster: Youngster, night_number: Int) -> Bool {
  night_number >= youngster.who.finds_voice
}

pub fn joins_in(youngster: Youngster, turn: Turn, night_number: Int) -> Bool {
  has_voice(youngster, night_number) and youngster.would_join_in(turn)
}

fn can_lead(youngster: Youngster, turn: Turn, night_number: Int) -> Bool {
  has_voice(youngster, night_number) and youngster.can_hum(turn)
}

fn best_way_on(youngster: Youngster, from: Note) -> Int {
  Note.all.map(to => youngster.memory.strength(Step { from, to })).max() else 0
}

// `due` is none unless tonight's song is taught.
pub fn choose_lead(
  litter: [Youngster],
  from: Note?,
  night_number: Int,
  due: Note? = none,
) -> Lead? {
  claim if result is some(lead) {
    lead.turn.from == from
      and not lead.turn.is_rushed
      and any singer in litter { singer.who == lead.who and singer.can_hum(lead.turn) }
  }

  var best: Lead? = none, best_appeal = (0, (0, 0, 0))
  for singer in litter {
    for note in Note.all {
      turn = Turn { from, note }
      if not can_lead(singer, turn, night_number) { continue }
      turn_appeal = (priority(turn, litter, due), appeal(singer, turn, litter))
      if best is none or turn_appeal > best_appeal {
        best = Lead { who: singer.who, turn }
        best_appeal = turn_appeal
      }
    }
  }

  best
}

// A surprise for a fidgeting youngster outranks the due note, and a note that's both is best.
fn priority(turn: Turn, litter: [Youngster], due: Note?) -> Int {
  is_surprise = litter.any(other => other.reaction_to(turn) == :delighted)
  (if is_surprise { 2 } else { 0 }) + (if turn.note == due { 1 } else { 0 })
}

// A surprise for a fidgeting youngster comes first, then the tune as the drowsiest singer knows it,
// and failing those, any step that's half remembered.
fn appeal(singer: Youngster, turn: Turn, litter: [Youngster]) -> (Int, Int, Int) {
  step = turn.step() else return (0, singer.drowsiness, best_way_on(singer, turn.note))
  if litter.first_where(other => other.reaction_to(turn) == :delighted) is some(fidgeter) {
    return (2, -fidgeter.memory.strength(step), singer.drowsiness)
  }

  // Where the tune forks, the weaker branch is the one that wasn't taken last time. Choosing it
  // gives back the whole tune, where choosing the stronger would wear a rut round one loop of it.
  strength = singer.memory.strength(step)
  if singer.memory.expects(step) { return (1, singer.drowsiness, -strength) }
  (0, strength, singer.drowsiness)
}
