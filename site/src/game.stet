// The night that's being played, and the clock that moves it on.
import storage
import ./cast { Who }
import ./garland { Bead, most_beads }
import ./metronome { Metronome, PageTime, Press, now }
import ./night { Night, Sound }
import ./shelf
import ./speaker { Speaker }
import ./tune { Note }

pub var tonight = shelf.latest.next_night(song: shelf.chosen_song)

// The night as its dusk, or its latest note or tick, left it. Night's own claims only cover its
// methods, and this one covers any other code, since the tests check it after every event.
var as_last_left = @tonight

tested claim @tonight == @as_last_left

pub live nights_won = shelf.latest.nights
pub var beads: List<Bead> = []

// The clock waits at dusk until the player is ready.
pub var has_begun = false

// This is none while the night waits.
var clock: Metronome? = none

pub type Sheet = profile(Who) | help | diary | songbook

pub var open_sheet: Sheet? = none

pub fn show(sheet: Sheet?) {
  claim identical(@tonight, old @tonight)

  @open_sheet = sheet
}

live muting = storage.slot("muted", false)
pub live is_muted = @muting.value

pub fn toggle_sound() { @muting.set(not @is_muted) }

// The setting is shared, so it may be another tab that changes it.
task follow_muting {
  restart on @is_muted

  Speaker.set_muted(@is_muted)
}

pub fn start_next_night() {
  @tonight = shelf.latest.next_night(song: shelf.chosen_song)
  @as_last_left = @tonight
  @beads = []
  @has_begun = false
  @clock = none
}

// Until the night begins, it's set up afresh whenever any tab changes the choice.
task follow_choice {
  run while not @has_begun
  restart on shelf.chosen_song

  start_next_night()
}

pub fn start_new_litter() {
  shelf.erase()
  @open_sheet = none
  start_next_night()
}

pub fn begin(press: Press) {
  if not @has_begun and not @is_waiting { @clock = Metronome(press.made_at) }
  @has_begun = true
  Speaker.switch_on()
}

// A note comes between the same two ticks however late the page hears of it, unless the second has
// already been taken.
pub fn press_key(note: Note, press: Press) {
  claim play.calls.size == 1
  claim before play(played, _, _) { played == note }

  begin(press)
  catch_up(press.made_at)
  if edit @clock is some(clock) {
    play(note, clock.note_press(press), max(press.made_at, clock.last_tick_at()))
  } else {
    play(note, false, press.made_at)
  }
}

// Takes every tick that has come by this time.
fn catch_up(time: PageTime) {
  while not @tonight.is_won() and edit @clock is some(clock) {
    tick(clock.take_tick(time) else return)
  }
}

fn play(note: Note, is_patient: Bool, due: PageTime) {
  claim Night.play.calls.size == 1 and perform.calls.size == 1
  claim before Night.play(_, played, _) { played == note }
  claim before perform(made, _) { last Night.play returned chosen and chosen == made }

  perform(@tonight.play(note, is_patient: is_patient), due)
}

fn tick(due: PageTime) {
  claim Night.tick.calls.size == 1 and perform.calls.size == 1
  claim before perform(made, _) { last Night.tick returned chosen and chosen == made }

  Speaker.end_overdue_hums()
  perform(@tonight.tick(), due)
}

fn perform(made: Sound?, due: PageTime) {
  // Each voice is that of a youngster who's on the screen now, awake and humming that note.
  proved require if made is some(sound) {
    every who in sound.voices {
      @tonight.youngster(who).is_awake() and @tonight.youngster(who).hum?.turn == sound.turn
    }
  }

  claim before speaker.sound_out(sound, _) { made == sound and not speaker.sound_out called }

  @as_last_left = @tonight
  sound = made else return
  @beads.push(Bead { place: @tonight.notes_so_far(), sound })
  if @beads.size > most_beads { _ = @beads.remove(0) }
  if not @is_muted { speaker.sound_out(sound, due) }
}

var is_in_view = Window.is_visible()

task watch_visibility {
  loop {
    await Window.wait_for(["visibilitychange"])
    @is_in_view = Window.is_visible()
  }
}

// A hidden tab's timers are too slow to keep a tune, so the night waits.
live is_waiting = not @is_in_view or @open_sheet is not none

task keep_time {
  run while @has_begun and not @is_waiting and not @tonight.is_won()

  if @clock is none { @clock = Metronome(now()) }
  while not @tonight.is_won() and @clock is some(clock) {
    await sleep(Duration.from_ms(max(clock.next_tick_at - now(), 0)))
    catch_up(now())
  }
}

// The time up to the wait still counts.
task stop_clock {
  run while @is_waiting

  catch_up(now())
  @clock = none
}

// The winning tick may be a timer's, or one that a key or a dialog caught up with.
task save_win {
  run while @tonight.is_won()

  // The claim in app.stet can't see a task's condition.
  if @tonight.is_won() { shelf.record(@tonight) }
}

// Once the burrow is quiet, the crickets outside can be heard for a little while.
task crickets {
  run while @tonight.is_won()

  for pause in [1500ms, 700ms, 2s, 600ms, 700ms, 3s, 800ms] {
    await sleep(pause)
    if not @is_muted { Speaker.chirp() }
  }
}
