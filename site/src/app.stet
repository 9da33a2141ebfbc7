import icons { Icon }
import widgets/tooltips
import ./bedside { Bedside }
import ./game
import ./garland { Garland }
import ./keys { Keys }
import ./litter { Litter }
import ./scenery { Earth, Sky }
import ./sheets { Sheets }
import ./speaker { Speaker }
import ./synth { Synth }

with Speaker = Synth {}

view Page() {
  // A finger only counts as permission to make sound once it's lifted.
  <div class="page dark" on.keydown={keys.press(event)} on.pointerup={Speaker.switch_on()}>
    <header>
      <Sky night_number={game.tonight.number}/>
      <hgroup>
        <h1>"Lullaby for a Litter"</h1>
        <p class="tally">"Night {game.tonight.number} · {game.tonight.sleepers()} of 6 asleep"</p>
      </hgroup>
      <Tools/>
    </header>
    <main>
      <div class="burrow">
        <Earth sleepers={game.tonight.sleepers()}/>
        <Garland beads={game.beads}/>
        <Litter night={game.tonight} on.choose={game.show(:profile(value))}/>
        <Bedside/>
      </div>
      <div class="keyboard"><Keys/></div>
    </main>
    <Sheets/>
    <tooltips.Tooltips/>
  </div>
}

view Tools() {
  <div class="tools">
    <Tool label="How to play" on.click={game.show(:help)}>
      <Icon name={icons.circle_question_mark}/>
    </Tool>
    <Tool label="Diary" on.click={game.show(:diary)}><Icon name={icons.book_open}/></Tool>
    <Tool label="Mute" aria-pressed={game.is_muted} on.click={game.toggle_sound()}>
      <Icon name={if game.is_muted { icons.volume_x } else { icons.volume_2 }}/>
    </Tool>
  </div>
}

view Tool(label: Str, children: view(), ...button) {
  <button class="ghost icon" aria-label={label} data-tip={label} ...>children()</button>
}
