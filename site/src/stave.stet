// A song's notes, written out in a row.
import ./tune { Note }

pub view Stave(notes: [Note]) {
  <ol class="stave" aria-label="Notes">
    for place, note in notes key place { <li class="note-{note.name}">{note.name}</li> }
  </ol>
}
