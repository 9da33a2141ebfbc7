// A song, and the three that every songbook starts with.
import json { Json }
import ./tune { Note }

pub const fewest_notes = 3
pub const most_notes = 16

pub type Melody = List<Note> where fewest_notes <= it.size <= most_notes

// Progress goes by the id, which is never used again, as the name may be.
pub data Song is Json { key id: Text, name: Text, notes: Melody }

// Whether some note leads to three or more different notes, as the song goes round and round.
pub fn Song.is_tangled(self) -> Bool {
  var sequels = [[false; 5]; 5]
  for place, note in @notes {
    sequels[Int(note)][Int(@notes[(place + 1) % @notes.size])] = true
  }

  sequels.any(row => row.count(is_taken => is_taken) >= 3)
}

pub const first_songs: List<Song> = [
  Song { id: "little-burrow", name: "Little Burrow", notes: [:mi, :sol, :mi, :re, :do] },
  Song {
    id: "over-the-hill",
    name: "Over the Hill",
    notes: [:do, :re, :mi, :sol, :la, :sol, :mi, :re],
  },
  Song {
    id: "little-lamb",
    name: "Little Lamb",
    notes: [:mi, :re, :do, :re, :mi, :mi, :mi, :re, :re, :re, :mi, :sol, :sol],
  },
]
