// A song's notes, written out in a row.
import ./tune { Note }

pub view Stave(notes: [Note], due: Size? = none) {
  <ol class="stave" aria-label="Notes">
    for place, note in notes key place {
      <li class="note-{note.name}" aria-current={place == due}>{note.name}</li>
    }
  </ol>
}
