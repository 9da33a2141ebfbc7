// The latest notes, as beads on five threads. The player's are round, and the litter's are stars.
import ./night { Sound }
import ./tune { Note }

// `place` counts the notes of the night, so a bead keeps its element as it drifts along.
data Bead { key place: Int, sound: Sound }

const most_beads = 24

var beads: List<Bead> = []

pub fn add(place: Int, sound: Sound) {
  @beads.push(Bead { place, sound })
  if @beads.size > most_beads { _ = @beads.remove(0) }
}

pub fn clear() { @beads = [] }

pub view Garland() {
  live newest = @beads.last()?.place else 0

  <div class="garland" aria-hidden="true">
    for note in Note.all {
      <div class="thread note-{note.name}" style.--pitch={Int(note)}></div>
    }
    for bead in @beads {
      note = bead.sound.turn.note
      <span
        class="bead note-{note.name}"
        class.sung={not bead.sound.is_played}
        style.--pitch={Int(note)}
        style.--age={@newest - bead.place}
        style.--voices={bead.sound.voices.size}
      >
        <span>{note.name}</span>
      </span>
    }
  </div>
}
