import ./game
import ./keys { Keys }
import ./litter { Litter }
import ./scenery { Earth, Sky }

view Page() {
  <div class="page dark" on.keydown={keys.press(event)}>
    <header>
      <Sky night_number={game.tonight.number}/>
      <hgroup>
        <h1>"Lullaby for a Litter"</h1>
        <p class="tally">"Night {game.tonight.number} · {game.tonight.sleepers()} of 6 asleep"</p>
      </hgroup>
    </header>
    <main>
      <div class="burrow">
        <Earth sleepers={game.tonight.sleepers()}/>
        <Litter night={game.tonight}/>
      </div>
      <div class="keyboard"><Keys/></div>
    </main>
  </div>
}
