// What one youngster knows about which notes follow which.
import json { Json }
import ./tune { Note, Step }

// A step is expected once its strength reaches this.
pub const expected_strength = 40

// A strength of 0 means that the step has never been heard.
pub type Strength = Int where 0 <= it <= 100

// How much of the way to full strength a step goes each time that it's heard, as a percentage.
pub type Quickness = Int where 1 <= it <= 100

// There's a row for the note that a step leaves, and a column for the note that it reaches.
pub type Memory { strengths: [[Strength; 5]; 5] }
pub Memory is Json

pub fn Memory.new() -> Memory {
  claim every step: Step { not result.has_heard(step) }

  Memory { strengths: [[0; 5]; 5] }
}

pub fn Memory.strength(self, step: Step) -> Strength { @strengths[Int(step.from)][Int(step.to)] }

pub fn Memory.has_heard(self, step: Step) -> Bool { @strength(step) > 0 }

pub fn Memory.expects(self, step: Step) -> Bool {
  claim if result { @has_heard(step) }

  @strength(step) >= expected_strength
}

// A step only surprises someone who was waiting for a different one.
pub fn Memory.is_surprised_by(self, step: Step) -> Bool {
  not @expects(step) and Note.all.any(to => @expects(Step { from: step.from, to }))
}

// The step grows stronger, and the other ways on from its first note fade at half that pace. So a
// note can have two or three expected sequels, but not all five for long.
pub fn Memory.learn(edit self, step: Step, quickness: Quickness) {
  claim every other: Step {
    @has_heard(other) == (other == step or old @has_heard(other))
  }

  claim @strength(step) >= old @strength(step)
  claim every other: Step {
    if other != step { @strength(other) <= old @strength(other) }
  }

  edit row = @strengths[Int(step.from)]
  for to in 0..5 {
    row[to] = if to == Int(step.to) { grown(row[to], quickness) } else { faded(row[to], quickness) }
  }
}

fn grown(strength: Strength, quickness: Quickness) -> Strength {
  strength + (100 - strength) * quickness / 100
}

// What's lost is rounded down, so a step that has been heard is never quite forgotten.
fn faded(strength: Strength, quickness: Quickness) -> Strength {
  strength - strength * quickness / 200
}
