// Keeps time for tonight. It runs a metronome while the night goes on, and has none while it waits.
import ./dialogs
import ./game
import ./metronome { Metronome, PageTime, Press, now }

var is_in_view = Window.is_visible()

task watch_visibility {
  loop {
    await Window.wait_for(["visibilitychange"])
    @is_in_view = Window.is_visible()
  }
}

// The night waits for a dialog, and in a hidden tab, whose timers are too slow to keep a tune.
live should_run = game.is_under_way and @is_in_view and dialogs.open_sheet is none

// Only `start` makes this, and only `stop` clears it.
var metronome: Metronome? = none

// A night starts from the press that begins it, and after a wait it starts again from now.
pub fn start(time: PageTime) {
  if @should_run and @metronome is none { @metronome = Metronome(time) }
}

task keep_time {
  run while @should_run

  start(now())
  while game.is_under_way and @metronome is some(metronome) {
    await sleep(Duration.from_ms(max(metronome.next_tick_at - now(), 0)))
    catch_up(now())
  }
}

task stop {
  run while not @should_run

  // The time up to a wait still counts.
  catch_up(now())
  @metronome = none
}

// Takes every tick that has come by this time.
fn catch_up(time: PageTime) {
  while game.is_under_way and edit @metronome is some(metronome) {
    game.tick(metronome.take_tick(time) else return)
  }
}

// When a played note counts, and whether it's known not to be rushed.
pub data Timing { counts_at: PageTime, is_well_spaced: Bool }

// Takes the ticks that came before this press. So its note comes between the same two ticks however
// late the page hears of it, unless the second has already been taken.
pub fn time_press(press: Press) -> Timing {
  catch_up(press.made_at)
  if edit @metronome is some(metronome) {
    counts_at = max(press.made_at, metronome.last_tick_at())
    return Timing { counts_at, is_well_spaced: metronome.note_press(press) }
  }

  // A press can still arrive once the clock has stopped, as when the tab was hidden while it was on
  // its way, or the night is won. Then the night's own ticks say whether it's rushed.
  Timing { counts_at: press.made_at, is_well_spaced: false }
}
