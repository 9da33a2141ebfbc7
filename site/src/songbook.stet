// The songbook's dialog.
import icons { Icon }
import widgets/dialog
import ./composer { Composer }
import ./game
import ./music_box
import ./night { Night }
import ./shelf
import ./song { Song }
import ./stave { Stave }
import ./words

live tonights_song = game.tonight.practice?.song

pub view Songbook() {
  // Nothing that's done in the book plays a note in the burrow, whose clock is waiting.
  claim never uses Night.play

  live songs = shelf.songbook.songs()
  var playing: Song? = none
  var listens = 0

  fn listen(song: Song) {
    @playing = song
    @listens += 1
  }

  // Unlike an action, a task stops when the dialog closes.
  task play_through {
    run while @playing is some(song) and @songs.has(song)
    restart on @listens

    await music_box.play(song)
    @playing = none
  }

  if shelf.is_songbook_lost {
    <p class="lost">"The songbook couldn't be read, so this is a new one."</p>
  }

  <p class="tonight">
    if not game.has_begun {
      "Choose tonight's song."
    } else if @tonights_song is some(song) {
      "Tonight's song is {song.name}. You can choose again at the next dusk."
    } else {
      "Tonight has no song. You can choose one at the next dusk."
    }
  </p>

  // The list takes the focus from a song that's removed.
  <ul class="songs" aria-label="Songs" tabindex="-1">
    <li><Choice id={none} name="No song"/></li>
    for song in @songs {
      <Row song={song} is_playing={@playing == song} on.listen={listen(song)}/>
    }
  </ul>
  <Composer/>
}

view Row(song: Song, is_playing: Bool, on.listen) {
  live progress = if @tonights_song == song and game.tonight.song_progress() is some(tonights) {
    tonights
  } else {
    shelf.latest.progress(song)
  }

  <li class="song">
    <div class="title">
      <Choice id={song.id} name={song.name}/>
      <small class="progress" class.taught={@progress.is_taught()}>
        {words.progress_label(@progress)}
      </small>
    </div>
    <div class="notes"><Stave notes={song.notes}/></div>
    <div class="buttons">
      if shelf.songbook.own_songs.has(song) {
        <button
          class="ghost icon small"
          aria-label="Remove {song.name}"
          on.click={await offer_to_remove(song)}
        >
          <Icon name={icons.trash_2}/>
        </button>
      }
      <button class="small" aria-label="Listen to {song.name}" on.click={on.listen()}>
        <Icon name={icons.play}/>"Listen"
      </button>
    </div>
    if is_playing and not music_box.singers.is_empty() {
      <p class="humming" role="status">"{words.are(music_box.singers)} humming."</p>
    }
  </li>
}

view Choice(id: Text?, name: Str) {
  <label>
    <input
      type="radio"
      name="song"
      checked={@tonights_song?.id == id}
      disabled={game.has_begun}
      on.change={shelf.choose_song(id)}
    />
    <b class="name">{name}</b>
  </label>
}

fn offer_to_remove(song: Song) {
  is_sure = await dialog.confirm(
    "Remove {song.name}?",
    detail: "If you write it again, it will have to be taught again.",
    accept: "Remove",
    decline: "Keep it",
    is_destructive: true,
  )

  if is_sure { shelf.remove_song(song.id) }
}
