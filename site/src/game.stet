// The night that's being played, and the clock that moves it on.
import ./dialogs
import ./garland
import ./metronome { Metronome, PageTime, Press, now }
import ./muting
import ./night { Night, Sound }
import ./shelf
import ./speaker { Speaker }
import ./tune { Note }

pub var tonight = shelf.latest.next_night(song: shelf.chosen_song)

// The night as its dusk, or its latest note or tick, left it. Night's own claims only cover its
// methods, and this one covers any other code, since the tests check it after every event.
var as_last_left = @tonight

tested claim @tonight == @as_last_left

// The night waits at dusk until the player is ready.
pub var has_begun = false

// This is none while the night waits.
var clock: Metronome? = none

pub fn start_next_night() {
  @tonight = shelf.latest.next_night(song: shelf.chosen_song)
  @as_last_left = @tonight
  garland.clear()
  @has_begun = false
  @clock = none
}

// Until the night begins, it's set up afresh whenever any tab changes the choice.
task follow_choice {
  run while not @has_begun
  restart on shelf.chosen_song

  start_next_night()
}

pub fn start_new_litter() {
  shelf.erase()
  start_next_night()
}

pub fn begin(press: Press) {
  if not @has_begun and not @is_waiting { @clock = Metronome(press.made_at) }
  @has_begun = true
  Speaker.switch_on()
}

// A note comes between the same two ticks however late the page hears of it, unless the second has
// already been taken.
pub fn press_key(note: Note, press: Press) {
  claim play.calls.size == 1
  claim before play(played, _, _) { played == note }

  begin(press)
  catch_up(press.made_at)
  if edit @clock is some(clock) {
    play(note, clock.note_press(press), max(press.made_at, clock.last_tick_at()))
  } else {
    play(note, false, press.made_at)
  }
}

// Takes every tick that has come by this time.
fn catch_up(time: PageTime) {
  while not @tonight.is_won() and edit @clock is some(clock) {
    tick(clock.take_tick(time) else return)
  }
}

fn play(note: Note, is_patient: Bool, due: PageTime) {
  claim Night.play.calls.size == 1 and perform.calls.size == 1
  claim before Night.play(_, played, _) { played == note }
  claim before perform(made, _) { last Night.play returned chosen and chosen == made }

  perform(@tonight.play(note, is_patient: is_patient), due)
}

fn tick(due: PageTime) {
  claim Night.tick.calls.size == 1 and perform.calls.size == 1
  claim before perform(made, _) { last Night.tick returned chosen and chosen == made }

  Speaker.end_overdue_hums()
  perform(@tonight.tick(), due)
}

fn perform(made: Sound?, due: PageTime) {
  // Each voice is that of a youngster who's on the screen now, awake and humming that note.
  proved require if made is some(sound) {
    every who in sound.voices {
      @tonight.youngster(who).is_awake() and @tonight.youngster(who).hum?.turn == sound.turn
    }
  }

  claim before speaker.sound_out(sound, _) { made == sound and not speaker.sound_out called }

  @as_last_left = @tonight
  sound = made else return
  garland.add(@tonight.notes_so_far(), sound)
  if not muting.is_muted { speaker.sound_out(sound, due) }
}

var is_in_view = Window.is_visible()

task watch_visibility {
  loop {
    await Window.wait_for(["visibilitychange"])
    @is_in_view = Window.is_visible()
  }
}

// A hidden tab's timers are too slow to keep a tune, so the night waits.
live is_waiting = not @is_in_view or dialogs.open_sheet is not none

task keep_time {
  run while @has_begun and not @is_waiting and not @tonight.is_won()

  if @clock is none { @clock = Metronome(now()) }
  while not @tonight.is_won() and @clock is some(clock) {
    await sleep(Duration.from_ms(max(clock.next_tick_at - now(), 0)))
    catch_up(now())
  }
}

// The time up to the wait still counts.
task stop_clock {
  run while @is_waiting

  catch_up(now())
  @clock = none
}
