// The songbook's dialog.
import icons { Icon }
import ./music_box
import ./song { Song, first_songs }
import ./stave { Stave }

pub view Songbook() {
  var playing: Song? = none
  var listens = 0

  fn listen(song: Song) {
    @playing = song
    @listens += 1
  }

  // Unlike an action, a task stops when the dialog closes.
  task play_through {
    run while @playing is some(song)
    restart on @listens

    await music_box.play(song.notes)
    @playing = none
  }

  <ul class="songs" aria-label="Songs">
    for song in first_songs { <Row song={song} on.listen={listen(song)}/> }
  </ul>
}

view Row(song: Song, on.listen) {
  <li class="song">
    <b class="name">{song.name}</b>
    <div class="notes"><Stave notes={song.notes}/></div>
    <div class="buttons">
      <button class="small" aria-label="Listen to {song.name}" on.click={on.listen()}>
        <Icon name={icons.play}/>"Listen"
      </button>
    </div>
  </li>
}
