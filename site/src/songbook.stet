// The songbook's dialog.
import icons { Icon }
import widgets/dialog
import ./composer { Composer }
import ./music_box
import ./shelf
import ./song { Song }
import ./stave { Stave }

pub view Songbook() {
  live songs = shelf.songbook.songs()
  var playing: Song? = none
  var listens = 0

  fn listen(song: Song) {
    @playing = song
    @listens += 1
  }

  // Unlike an action, a task stops when the dialog closes.
  task play_through {
    run while @playing is some(song) and @songs.has(song)
    restart on @listens

    await music_box.play(song.notes)
    @playing = none
  }

  if shelf.is_songbook_lost {
    <p class="lost">"The songbook couldn't be read, so this is a new one."</p>
  }

  // The list takes the focus from a song that's removed.
  <ul class="songs" aria-label="Songs" tabindex="-1">
    for song in @songs { <Row song={song} on.listen={listen(song)}/> }
  </ul>
  <Composer/>
}

view Row(song: Song, on.listen) {
  <li class="song">
    <b class="name">{song.name}</b>
    <div class="notes"><Stave notes={song.notes}/></div>
    <div class="buttons">
      if shelf.songbook.own_songs.has(song) {
        <button
          class="ghost icon small"
          aria-label="Remove {song.name}"
          on.click={await offer_to_remove(song)}
        >
          <Icon name={icons.trash_2}/>
        </button>
      }
      <button class="small" aria-label="Listen to {song.name}" on.click={on.listen()}>
        <Icon name={icons.play}/>"Listen"
      </button>
    </div>
  </li>
}

fn offer_to_remove(song: Song) {
  is_sure = await dialog.confirm(
    "Remove {song.name}?",
    detail: "If you write it again, it will have to be taught again.",
    accept: "Remove",
    decline: "Keep it",
    is_destructive: true,
  )

  if is_sure { shelf.remove_song(song.id) }
}
