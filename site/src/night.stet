// One night in the burrow, from the first note until all six are asleep.
import ./cast { Points, Who, ticks_a_second }
import ./memory { Memory }
import ./tune { Note, Step, Turn }
import ./youngster { Youngster }

// A note that's played sooner than this after the one before is rushed.
const shortest_gap = 4

// A silence of this length ends the phrase.
const phrase_gap = 4 * ticks_a_second

pub type NightNumber = Int where it >= 1

pub type Night {
  pub readonly number: NightNumber,
  pub readonly litter: List<Youngster>,
  // The latest note of the phrase, from which the next one will make a step.
  pub readonly last_note: Note? = none,
  pub readonly ticks: Size = 0,
  pub readonly notes_played: Size = 0,
  // The ticks since the player's latest note.
  pub readonly rest: Size = 0,
}
  // Each of the six is here once, in its own place.
  claim @litter.size == 6
  claim every place, youngster in @litter { Int(youngster.who) == place }

pub fn Night.new(number: NightNumber, memories: [Memory; 6]) -> Night {
  claim every place, youngster in result.litter {
    youngster.is_awake() and youngster.memory == memories[place]
  }

  litter = Who.all.map(who => Youngster(who, memories[Int(who)], drowsiness_at_dusk(who, number)))
  Night { number, litter }
}

// Bedtime becomes a habit over the first five nights.
fn drowsiness_at_dusk(who: Who, number: NightNumber) -> Points { who.habit * min(number, 5) }

pub fn Night.youngster(self, who: Who) -> read Youngster { @litter[Int(who)] }

pub fn Night.sleepers(self) -> Int { @litter.count(youngster => youngster.is_asleep()) }

pub fn Night.is_won(self) -> Bool {
  claim result == every who: Who { @youngster(who).is_asleep() }

  @litter.all(youngster => youngster.is_asleep())
}

// Once the night is won, nothing can wake them.
pub fn Night.play(edit self, note: Note) {
  claim if old @is_won() { identical(self, old self) }

  if @is_won() { return }
  turn = Turn { from: @last_note, note, is_rushed: @notes_played > 0 and @rest < shortest_gap }
  for edit youngster in @litter { youngster.hear(turn) }
  @last_note = note
  @notes_played += 1
  @rest = 0
}

pub fn Night.tick(edit self) {
  claim if old @is_won() { identical(self, old self) }

  if @is_won() { return }
  @ticks += 1
  @rest += 1
  is_silent = @rest >= phrase_gap
  if is_silent { @last_note = none }
  for edit youngster in @litter { youngster.tick(is_silent) }
}
