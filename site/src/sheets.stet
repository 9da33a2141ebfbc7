// The dialogs. The night waits while one is open.
import icons { Icon }
import widgets/dialog
import ./dialogs
import ./game
import ./history { History }
import ./profile { Profile }
import ./songbook { Songbook }
import ./words

pub view Sheets() {
  match dialogs.open_sheet {
    some(:profile(who)) => <Sheet title={words.name(who)}>
      <Profile youngster={game.tonight.youngster(who)} night_number={game.tonight.number}/>
    </Sheet>
    some(:help) => <Sheet title="How to play"><Help/></Sheet>
    some(:diary) => <Sheet title="Diary"><History/></Sheet>
    some(:songbook) => <Sheet title="Songbook"><Songbook/></Sheet>
    none => {}
  }
  <dialog.ConfirmDialog/>
}

view Sheet(title: Str, children: view()) {
  <dialog.Dialog class="leaflet" aria-label={title} on.close={dialogs.show(none)}>
    <div class="heading">
      <h2>{title}</h2>
      <button class="ghost icon" aria-label="Close" on.click={dialogs.show(none)}>
        <Icon name={icons.x}/>
      </button>
    </div>
    children()
  </dialog.Dialog>
}

view Help() {
  <ul class="help">
    <li><b>"Play slowly. "</b>"Tap the keys, or type A S D F G or 1 to 5, about once a second."</li>
    <li>
      <b>"Repeat yourself. "</b>
      "Each youngster learns which note follows which, and is soothed by the steps that it expects. The dots on a key show who it would soothe next."
    </li>
    <li>
      <b>"Surprise the curious. "</b>
      "When Pip or Bramble fidgets, play a key marked ✦. A surprise can startle the others, and wake one who's stirring."
    </li>
    <li>
      <b>"Get all six asleep at once. "</b>"Naps run out, and a sleeper neither learns nor hums."
    </li>
    <li>
      <b>"Then lift your hands. "</b>
      "From the second night, the drowsy hum the steps that they've heard. By the fifth, they can do without you."
    </li>
    <li>
      <b>"Teach them a song. "</b>
      "At dusk, choose one in the Songbook, where you can write your own too. The key marked ♪ is next in the song, and it waits through any other note. Four seconds of silence go back to the start. Play it through three times, on nights that you win, and it's taught."
    </li>
    <li>
      <b>"Hear it by heart. "</b>
      "They sing a taught song when you lift your hands. Once they get through it with no note from you, and that night is won, they know it by heart."
    </li>
    <li>
      <b>"Show it off. "</b>
      "In the Songbook, Listen to a song that's by heart, and they hum along with the music box, drowsy or not, and even if they're fidgeting. Sleepers and those still too shy stay quiet, and nobody hums a step that it hasn't heard. A line under the song says who's humming, even when the page is muted. Listening changes nothing in the night or the diary."
    </li>
  </ul>
  <p class="aside">"Tap a youngster to see what it has learned."</p>
}
