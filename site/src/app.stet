import ./game
import ./keys { Keys }
import ./litter { Litter }

view Page() {
  <div class="page dark" on.keydown={keys.press(event)}>
    <header>
      <hgroup>
        <h1>"Lullaby for a Litter"</h1>
        <p class="tally">"Night {game.tonight.number} · {game.tonight.sleepers()} of 6 asleep"</p>
      </hgroup>
    </header>
    <main>
      <Litter night={game.tonight}/>
      <Keys/>
    </main>
  </div>
}
