// The notes that a lullaby is made of.
import json { Json }

// The scale is pentatonic, so that no tune can sound sour.
pub table Note | hertz: F64 {
  do           | 261.63
  re           | 293.66
  mi           | 329.63
  sol          | 392.00
  la           | 440.00
}

pub Note is Json

// One note following another. A step is the thing that a youngster learns.
pub data Step { from: Note, to: Note }

// A note as it reaches the listeners. It has no `from` if it opens a phrase.
pub data Turn { from: Note?, note: Note, is_rushed: Bool = false }

pub fn Turn.step(self) -> Step? {
  claim (result is none) == (@from is none)
  claim if result is some(step) { @from == step.from and @note == step.to }

  Step { from: try @from, to: @note }
}
