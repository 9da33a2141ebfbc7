// The latest notes, as beads on five threads. The player's are round, and the litter's are stars.
import ./night { Sound }
import ./tune { Note }

// `place` counts the notes of the night, so a bead keeps its element as it drifts along.
pub data Bead { key place: Int, sound: Sound }

pub const most_beads = 24

pub view Garland(beads: [Bead]) {
  live newest = beads.last()?.place else 0

  <div class="garland" aria-hidden="true">
    for note in Note.all {
      <div class="thread note-{note.name}" style.--pitch={Int(note)}></div>
    }
    for bead in beads {
      note = bead.sound.turn.note
      <span
        class="bead note-{note.name}"
        class.sung={not bead.sound.is_played}
        style.--pitch={Int(note)}
        style.--age={@newest - bead.place}
        style.--voices={bead.sound.voices.size}
      >
        <span>{note.name}</span>
      </span>
    }
  </div>
}
