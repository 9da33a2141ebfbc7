// The night that's being played, and the clock that moves it on.
import storage
import ./cast { Who, ticks_a_second }
import ./garland { Bead, most_beads }
import ./night { Night, Sound }
import ./shelf
import ./speaker { Speaker }
import ./tune { Note }

pub var tonight = shelf.latest.next_night(song: shelf.chosen_song)

// The night as its dusk, or its latest note or tick, left it. Night's own claims only cover its
// methods, and this one covers any other code, since the tests check it after every event.
var as_last_left = @tonight

tested claim @tonight == @as_last_left

pub live nights_won = shelf.latest.nights
pub var beads: List<Bead> = []

// The clock waits at dusk until the player is ready.
pub var has_begun = false

pub type Sheet = profile(Who) | help | diary | songbook

pub var open_sheet: Sheet? = none

pub fn show(sheet: Sheet?) {
  claim identical(@tonight, old @tonight)

  @open_sheet = sheet
}

live muting = storage.slot("muted", false)
pub live is_muted = @muting.value

pub fn toggle_sound() { @muting.set(not @is_muted) }

// The setting is shared, so it may be another tab that changes it.
task follow_muting {
  restart on @is_muted

  Speaker.set_muted(@is_muted)
}

pub fn start_next_night() {
  @tonight = shelf.latest.next_night(song: shelf.chosen_song)
  @as_last_left = @tonight
  @beads = []
  @has_begun = false
}

// Until the night begins, it's set up afresh whenever any tab changes the choice.
task follow_choice {
  run while not @has_begun
  restart on shelf.chosen_song

  start_next_night()
}

pub fn start_new_litter() {
  shelf.erase()
  @open_sheet = none
  start_next_night()
}

pub fn begin() {
  Speaker.switch_on()
  @has_begun = true
}

pub fn play(note: Note) {
  claim Night.play.calls.size == 1 and perform.calls.size == 1
  claim before Night.play(_, played) { played == note }
  claim before perform(made) { last Night.play returned chosen and chosen == made }

  begin()
  perform(@tonight.play(note))
}

fn tick() {
  claim Night.tick.calls.size == 1 and perform.calls.size == 1
  claim before perform(made) { last Night.tick returned chosen and chosen == made }

  perform(@tonight.tick())
}

fn perform(made: Sound?) {
  // Each voice is that of a youngster who's on the screen now, awake and humming that note.
  proved require if made is some(sound) {
    every who in sound.voices {
      @tonight.youngster(who).is_awake() and @tonight.youngster(who).hum?.turn == sound.turn
    }
  }

  claim before speaker.sound_out(sound) { made == sound and not speaker.sound_out called }

  @as_last_left = @tonight
  sound = made else return
  @beads.push(Bead { place: @tonight.notes_so_far(), sound })
  if @beads.size > most_beads { _ = @beads.remove(0) }
  if not @is_muted { speaker.sound_out(sound) }
}

var is_in_view = Window.is_visible()

task watch_visibility {
  loop {
    await Window.wait_for(["visibilitychange"])
    @is_in_view = Window.is_visible()
  }
}

// A hidden tab's timers are too slow to keep a tune, so the night waits.
task keep_time {
  run while @has_begun and @is_in_view and @open_sheet is none and not @tonight.is_won()

  while not @tonight.is_won() {
    await sleep(1s / ticks_a_second)
    tick()
  }

  shelf.record(@tonight)
}

// Once the burrow is quiet, the crickets outside can be heard for a little while.
task crickets {
  run while @tonight.is_won()

  for pause in [1500ms, 700ms, 2s, 600ms, 700ms, 3s, 800ms] {
    await sleep(pause)
    if not @is_muted { Speaker.chirp() }
  }
}
