// One youngster: how it takes a note, when it may hum, and how it falls asleep and wakes.
import ./cast { Points, Who, full_drowsiness, ticks_a_second }
import ./memory { Memory }
import ./tune { Note, Step, Turn }

pub const drowsy_from = 400

// A hummed note lasts this many ticks, which is also the pace at which the litter sings.
pub const beat = 9

const delight = 90
const fidgeting_cost = 12
const rushing_cost = 40
const drowsiness_after_nap = 750
const drowsiness_after_start = 550

pub type Reaction = listening | soothed | bored | intrigued | delighted | startled | hurried

pub data Hum { turn: Turn, ticks_left: Size }

pub type Youngster {
  pub readonly who: Who,
  pub readonly memory: Memory,
  pub readonly drowsiness: Points,
  // The ticks until it wakes, which are 0 while it's awake.
  pub readonly nap_left: Size = 0,
  // The expected steps that it has sat through since the last surprise.
  pub readonly boredom: Size = 0,
  // Whether it was awake for the latest note, without which the next one makes no step for it.
  pub readonly caught_last_note: Bool = false,
  pub readonly reaction: Reaction? = none,
  pub readonly hum: Hum? = none,
}
  // A sleeper is silent, and isn't following the tune.
  claim if @is_asleep() { @hum is none and not @caught_last_note }
  // Nobody sleeps without having been soothed all the way.
  claim if @is_asleep() { @drowsiness == full_drowsiness }
  claim if @hum is some(hum) { hum.ticks_left > 0 }
  // It never hums a step that it hasn't heard.
  claim if @hum is some(hum) and hum.turn.step() is some(step) { @memory.has_heard(step) }
  // Nothing but a note teaches it, soothes it or lets it pick up the tune.
  claim every pub method except [hear] {
    @memory == old @memory
      and @drowsiness <= old @drowsiness
      and (old @caught_last_note or not @caught_last_note)
  }

pub fn Youngster.new(who: Who, memory: Memory, drowsiness: Points) -> Youngster {
  Youngster { who, memory, drowsiness }
}

pub fn Youngster.is_asleep(self) -> Bool { @nap_left > 0 }

pub fn Youngster.is_awake(self) -> Bool {
  claim result != @is_asleep()

  @nap_left == 0
}

pub fn Youngster.is_sleeping_lightly(self) -> Bool {
  0 < @nap_left <= @who.light_sleep * ticks_a_second
}

pub fn Youngster.is_drowsy(self) -> Bool { @is_awake() and @drowsiness >= drowsy_from }

pub fn Youngster.is_fidgeting(self) -> Bool {
  claim if result { @who.is_curious() and @boredom > 0 }

  @is_awake() and @who.patience is some(patience) and @boredom >= patience
}

// The step that this turn makes for the youngster, if it's awake for both of the notes.
pub fn Youngster.step_heard(self, turn: Turn) -> Step? {
  if @caught_last_note { turn.step() } else { none }
}

// How the youngster takes a note while it's awake. Nobody else's memory or mood comes into it.
pub fn Youngster.reaction_to(self, turn: Turn) -> Reaction {
  if turn.is_rushed { return :hurried }
  step = @step_heard(turn) else return :listening
  if @memory.expects(step) {
    return if @is_fidgeting() { :bored } else { :soothed }
  }

  if @is_fidgeting() { return :delighted }
  if not @memory.is_surprised_by(step) { return :listening }
  if @who.is_curious() { :intrigued } else { :startled }
}

pub fn Youngster.hear(edit self, turn: Turn) {
  // It learns the step that it has just heard while awake, and no other.
  claim every step: Step {
    @memory.has_heard(step) == (old @memory.has_heard(step) or old @step_heard(turn) == step)
  }

  claim if old @is_asleep() { @memory == old @memory }
  claim @caught_last_note == old @is_awake()

  // No note breaks deep sleep, and an unhurried step that a sleeper expects never wakes it.
  claim if old @is_asleep() and not old @is_sleeping_lightly() { identical(self, old self) }
  claim if not turn.is_rushed and turn.step() is some(step) and (old @memory).expects(step) {
    @is_asleep() == old @is_asleep()
  }

  // Only a step that it expects can soothe it, unless it's fidgeting, when only one that it doesn't
  // can.
  claim if old @is_awake() and old @drowsiness < full_drowsiness {
    (@drowsiness > old @drowsiness)
      == (not turn.is_rushed
        and old @step_heard(turn) is some(step)
        and (old @memory).expects(step) != old @is_fidgeting())
  }

  if @is_asleep() {
    if @is_woken_by(turn) { @wake(drowsiness_after_start, :startled) }
    return
  }

  @feel(@reaction_to(turn))
  if @step_heard(turn) is some(step) { @memory.learn(step, @who.quickness) }
  @caught_last_note = true
}

fn Youngster.feel(edit self, reaction: Reaction) {
  proved require @is_awake()

  change = match reaction {
    :soothed => @who.comfort
    :delighted => delight
    :listening | :intrigued => 0
    :bored => -fidgeting_cost
    :startled => -@who.fright
    :hurried => -rushing_cost
  }

  @drowsiness = (@drowsiness + change).clamp(0, full_drowsiness)
  @reaction = reaction
  if reaction == :soothed and @who.is_curious() { @boredom += 1 }
  if reaction is :intrigued | :delighted { @boredom = 0 }
}

// Nothing disturbs deep sleep, and a surprise never disturbs the curious.
fn Youngster.is_woken_by(self, turn: Turn) -> Bool {
  is_startling =
    not @who.is_curious() and turn.step() is some(step) and @memory.is_surprised_by(step)
  @is_sleeping_lightly() and (turn.is_rushed or is_startling)
}

fn Youngster.wake(edit self, drowsiness: Points, reaction: Reaction?) {
  @nap_left = 0
  @drowsiness = drowsiness
  @reaction = reaction
}

pub fn Youngster.knows(self, turn: Turn) -> Bool {
  match turn.step() {
    some(step) => @memory.has_heard(step)
    // A phrase only opens on a note that the singer knows a way on from.
    none => Note.all.any(to => @memory.has_heard(Step { from: turn.note, to }))
  }
}

// One that's about to nod off starts no new note, so that it can finish the one that it's on.
pub fn Youngster.can_hum(self, turn: Turn) -> Bool {
  @knows(turn) and @is_drowsy() and @drowsiness < full_drowsiness
}

// It joins in with someone else's note only if it saw that note coming, and is glad of it.
pub fn Youngster.would_join_in(self, turn: Turn) -> Bool {
  @can_hum(turn) and @reaction_to(turn) == :soothed
}

pub fn Youngster.start_humming(edit self, turn: Turn) {
  proved require @can_hum(turn)

  @hum = Hum { turn, ticks_left: beat }
}

// In a silent burrow, drowsiness slowly wears off.
pub fn Youngster.tick(edit self, is_silent: Bool) {
  // Time alone never teaches or soothes.
  claim @memory == old @memory and @drowsiness <= old @drowsiness

  claim if @caught_last_note { old @caught_last_note and old @is_awake() }
  claim if old @is_awake() and @is_asleep() { old @drowsiness == full_drowsiness }

  // It never drops off in the middle of a note.
  claim if old @hum is some(hum) and hum.ticks_left > 1 { @is_awake() }

  if @hum is some(hum) and hum.ticks_left > 1 {
    @hum = Hum { ..hum, ticks_left: hum.ticks_left - 1 }
    return
  }

  @hum = none
  if @nap_left == 1 {
    @wake(drowsiness_after_nap, none)
  } else if @is_asleep() {
    @nap_left -= 1
  } else if @drowsiness == full_drowsiness {
    @nod_off()
  } else if is_silent {
    @drowsiness = max(@drowsiness - 1, 0)
    @reaction = none
  }
}

fn Youngster.nod_off(edit self) {
  proved require @hum is none and @drowsiness == full_drowsiness

  @nap_left = @who.nap_ticks()
  @boredom = 0
  @caught_last_note = false
  @reaction = none
}
