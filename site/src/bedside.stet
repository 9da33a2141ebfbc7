// The words and buttons between the nests and the keys.
import ./advice { advice }
import ./crickets { Crickets }
import ./diary
import ./dusk { at_dusk }
import ./game
import ./metronome { Press }
import ./night { breath }
import ./shelf
import ./words

pub view Bedside() {
  <section class="bedside" aria-label="Bedside" aria-live="polite">
    if game.tonight.is_won() {
      <Goodnight/>
      <Crickets/>
    } else if game.has_begun {
      <p>{advice(game.tonight)}</p>
    } else {
      <Dusk/>
    }
  </section>
}

view Dusk() {
  <p>
    if shelf.is_lost { "The diary couldn't be read, so this is a new litter. " }
    {at_dusk(game.tonight, shelf.latest, shelf.songbook.songs())}
  </p>
  if breath(game.tonight.number) is none {
    <button class="primary" autofocus on.click={game.begin(Press(event.time_stamp))}>
      "Just listen"
    </button>
  }
}

view Goodnight() {
  live entry = diary.entry_for(game.tonight)

  <div class="goodnight">
    <h2>
      if @entry.notes_played == 0 {
        "They sang themselves to sleep."
      } else {
        "All six are asleep."
      }
    </h2>
    <p>{words.summary(@entry, game.tonight.number)}</p>
  </div>
  <button class="primary" autofocus on.click={game.start_next_night()}>
    "On to night {game.tonight.number + 1}"
  </button>
}
