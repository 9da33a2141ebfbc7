import icons { Icon }
import widgets/dialog
import widgets/tooltips
import ./audio/instruments
import ./bedside { Bedside }
import ./clock
import ./dialogs
import ./diary { Diary }
import ./game
import ./garland { Garland }
import ./keys { Keys }
import ./litter { Litter }
import ./memory { Memory }
import ./music_box
import ./muting
import ./night { Night }
import ./scenery { Earth, Sky }
import ./sheets { Sheets }
import ./shelf
import ./songline { Songline }
import ./speaker { Speaker }
import ./synth { Synth }
import ./youngster { Youngster }

with Speaker = Synth {}

// These claims cover every handler, action and task, including any that's added later.

// A hum only reaches the speaker as a voice that the rules chose. For the songbook's, that's
// claimed by `music_box.play_note`.
claim before Speaker.hum(who, note, _) {
  any Night.play(_, _, _) returned some(sound) { sound.voices.has(who) and sound.turn.note == note }
    or any Night.tick(_) returned some(sound) { sound.voices.has(who) and sound.turn.note == note }
}

claim never uses Speaker.hum except [speaker.sound_out]
claim never uses Speaker.hum_along except [music_box.play_note]
claim never uses instruments.throat except [Speaker.hum, Speaker.hum_along]
claim never uses Speaker.chime except [speaker.sound_out, music_box.chime]
claim never uses speaker.sound_out except [game.perform]
claim never uses game.perform except [game.play, game.tick]

// No note is played and no time passes without being performed.
claim never uses Night.play except [game.play]
claim never uses Night.tick except [game.tick]
claim never uses game.tick except [clock.catch_up]

// A youngster comes from the diary, and only hears, hums and dozes by way of a note or a tick. So
// nothing goes around the claims of those three.
claim never uses Night.new except [Diary.next_night]
claim never uses Youngster.new except [Night.new]
claim never uses Youngster.hear except [Night.play, Night.tick]
claim never uses Youngster.start_humming except [Night.play, Night.tick]
claim never uses Youngster.tick except [Night.tick]
claim never uses Memory.learn except [Youngster.hear]

// The saved diary only changes by a night that's won, or by a new litter that's confirmed. The
// songbook and the Mute button save too, and that their slots have other keys is only tested.
claim never uses Storage.set except [
  shelf.record,
  shelf.erase,
  shelf.add_song,
  shelf.remove_song,
  shelf.choose_song,
  muting.toggle,
]

claim before shelf.record(night) { night.is_won() }
claim before shelf.erase() { dialog.confirm returned true }
claim before shelf.remove_song(_) { dialog.confirm returned true }

view Page() {
  // A finger only counts as permission to make sound once it's lifted. The page takes the focus
  // because a key that's typed with nothing focused comes without the time of its press.
  <div
    class="page dark"
    tabindex="-1"
    autofocus
    on.keydown={keys.press(event)}
    on.pointerup={Speaker.switch_on()}
  >
    <header>
      <Sky night_number={game.tonight.number}/>
      <hgroup>
        <h1>"Lullaby for a Litter"</h1>
        <p class="tally">"Night {game.tonight.number} · {game.tonight.sleepers()} of 6 asleep"</p>
      </hgroup>
      <Tools/>
    </header>
    <main class.has-song={game.tonight.practice is not none}>
      <div class="burrow">
        <Earth sleepers={game.tonight.sleepers()}/>
        <Garland/>
        <Litter night={game.tonight} on.choose={dialogs.show(:profile(value))}/>
        <Bedside/>
      </div>
      <div class="keyboard"><Songline night={game.tonight}/><Keys/></div>
    </main>
    <Sheets/>
    <tooltips.Tooltips/>
  </div>
}

view Tools() {
  <div class="tools">
    <Tool label="How to play" on.click={dialogs.show(:help)}>
      <Icon name={icons.circle_question_mark}/>
    </Tool>
    <Tool label="Songbook" on.click={dialogs.show(:songbook)}><Icon name={icons.music}/></Tool>
    <Tool label="Diary" on.click={dialogs.show(:diary)}><Icon name={icons.book_open}/></Tool>
    <Tool label="Mute" aria-pressed={muting.is_muted} on.click={muting.toggle()}>
      <Icon name={if muting.is_muted { icons.volume_x } else { icons.volume_2 }}/>
    </Tool>
  </div>
}

view Tool(label: Str, children: view(), ...button) {
  <button class="ghost icon" aria-label={label} data-tip={label} ...>children()</button>
}
