// The night that's being played, and the only ways in which it changes: a note, a tick, or a new
// dusk. clock.stet says when each note and tick comes.
import ./clock { Timing }
import ./garland
import ./metronome { PageTime, Press }
import ./muting
import ./night { Night, Sound }
import ./shelf
import ./speaker { Speaker }
import ./tune { Note }

pub var tonight = shelf.latest.next_night(song: shelf.chosen_song)

// The night as its dusk, or its latest note or tick, left it. Night's own claims only cover its
// methods, and this one covers any other code, since the tests check it after every event.
var as_last_left = @tonight

tested claim @tonight == @as_last_left

// The night waits at dusk until the player is ready.
pub var has_begun = false

pub live is_under_way = @has_begun and not @tonight.is_won()

pub fn start_next_night() {
  @tonight = shelf.latest.next_night(song: shelf.chosen_song)
  @as_last_left = @tonight
  garland.clear()
  @has_begun = false
}

// Until the night begins, it's set up afresh whenever any tab changes the choice.
task follow_choice {
  run while not @has_begun
  restart on shelf.chosen_song

  start_next_night()
}

pub fn start_new_litter() {
  shelf.erase()
  start_next_night()
}

pub fn begin(press: Press) {
  @has_begun = true
  clock.start(press.made_at)
  Speaker.switch_on()
}

pub fn press_key(note: Note, press: Press) {
  claim play.calls.size == 1
  claim before play(played, _) { played == note }

  begin(press)
  play(note, clock.time_press(press))
}

fn play(note: Note, timing: Timing) {
  claim Night.play.calls.size == 1 and perform.calls.size == 1
  claim before Night.play(_, played, _) { played == note }
  claim before perform(made, _) { last Night.play returned chosen and chosen == made }

  perform(@tonight.play(note, is_well_spaced: timing.is_well_spaced), timing.counts_at)
}

pub fn tick(time: PageTime) {
  claim Night.tick.calls.size == 1 and perform.calls.size == 1
  claim before perform(made, _) { last Night.tick returned chosen and chosen == made }

  Speaker.end_overdue_hums()
  perform(@tonight.tick(), time)
}

fn perform(made: Sound?, starts_at: PageTime) {
  // Each voice is that of a youngster who's on the screen now, awake and humming that note.
  proved require if made is some(sound) {
    every who in sound.voices {
      @tonight.youngster(who).is_awake() and @tonight.youngster(who).hum?.turn == sound.turn
    }
  }

  claim before speaker.sound_out(sound, _) { made == sound and not speaker.sound_out called }

  @as_last_left = @tonight
  sound = made else return
  garland.add(@tonight.notes_so_far(), sound)
  if not muting.is_muted { speaker.sound_out(sound, starts_at) }
}
