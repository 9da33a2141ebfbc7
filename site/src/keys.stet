// The five keys, for a pointer or a keyboard.
import ./game
import ./marks { has_star, marks_in_words, who_would_be }
import ./metronome { Press }
import ./tune { Note }
import ./words

table letter(note: Note) -> Str {
  :do  => "A"
  :re  => "S"
  :mi  => "D"
  :sol => "F"
  :la  => "G"
}

// Keys go by their place on the keyboard, as on any instrument.
pub fn press(event: KeyEvent) {
  if event.repeat or event.ctrl or event.meta or event.alt { return }
  note = Note.all.first_where(
    it => event.code == "Key{letter(it)}" or event.code == "Digit{Int(it) + 1}"
  ) else return
  event.prevent_default()
  game.press_key(note, Press(event.time_stamp))
}

pub view Keys() {
  <div class="keys" role="group" aria-label="Keys">
    for note in Note.all { <Key note={note}/> }
  </div>
}

view Key(note: Note) {
  // A pointer plays as it goes down. A click with no pointer is Enter, Space or a screen reader.
  <button
    class="plain key note-{note.name}"
    aria-label={note.name}
    aria-description={marks_in_words(note, game.tonight)}
    aria-keyshortcuts={letter(note)}
    disabled={game.tonight.is_won()}
    style.--pitch={Int(note)}
    on.pointerdown={if event.button == 0 { game.press_key(note, Press(event.time_stamp)) }}
    on.click={if event.click_count == 0 { game.press_key(note, Press(event.time_stamp)) }}
    on.keydown.enter={if event.repeat { event.prevent_default() }}
  >
    if game.tonight.last_note == note {
      <span class="ring" key={game.tonight.notes_so_far()}></span>
    }
    if game.tonight.due_note() == note { <span class="due">"♪"</span> }
    <Hints note={note}/>
    <span class="syllable">{note.name}</span>
    <kbd>{letter(note)}</kbd>
  </button>
}

view Hints(note: Note) {
  <span class="hints">
    if has_star(note, game.tonight) { <span class="spark">"✦"</span> }
    for who in who_would_be(:soothed, note, game.tonight) {
      <span class="dot who-{who.name}">{words.name(who).first_bytes(1)}</span>
    }
  </span>
}
