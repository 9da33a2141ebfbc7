// The form on which the player writes a song.
import icons { Icon }
import ./book { Refusal }
import ./music_box
import ./shelf
import ./song { fewest_notes, most_notes }
import ./stave { Stave }
import ./tune { Note }
import ./words

// The song that's being written is kept outside the form, to outlast the book's closing.
var name = ""
var notes: List<Note> = []

pub view Composer() {
  var refusal: Refusal? = none
  var saved_name: Text? = none

  fn clear_messages() {
    @refusal = none
    @saved_name = none
  }

  fn add(note: Note) {
    clear_messages()
    if @notes.size == most_notes {
      @refusal = :too_many_notes
      return
    }

    @notes.push(note)
    music_box.chime(note)
  }

  fn undo() {
    clear_messages()
    _ = @notes.pop()
  }

  fn save() {
    clear_messages()
    shelf.add_song(@name, @notes) catch reason {
      @refusal = reason
      return
    }

    @saved_name = @name
    @name = ""
    @notes = []
  }

  <form class="composer" aria-label="Write a song" on.submit={save()}>
    <h3>"Write a song"</h3>
    <div class="draft">
      if @notes.is_empty() {
        <p>"Play {fewest_notes} to {most_notes} notes."</p>
      } else {
        <Stave notes={@notes}/>
      }
    </div>
    <div class="small-keys">
      for note in Note.all {
        <button
          type="button"
          class="plain small-key note-{note.name}"
          aria-label="Add {note.name}"
          on.click={add(note)}
        >
          {note.name}
        </button>
      }
      <button type="button" class="ghost" aria-disabled={@notes.is_empty()} on.click={undo()}>
        <Icon name={icons.undo_2}/>"Undo"
      </button>
    </div>
    // This is beside both the keys and the name, since a phone may not show the whole form.
    <div class="message">
      if @refusal is some(reason) {
        <p class="refusal" role="alert">{words.refusal(reason)}</p>
      }
      if @saved_name is some(saved) { <p role="status">"{saved} is in the book."</p> }
    </div>
    <div class="naming">
      <label>"Name" <input autocomplete="off" value={edit @name}/></label>
      <button class="primary">"Save song"</button>
    </div>
  </form>
}
