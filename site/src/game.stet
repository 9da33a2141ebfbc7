// The night that's being played, and the clock that moves it on.
import storage
import ./cast { ticks_a_second }
import ./memory { Memory }
import ./night { Night, Sound }
import ./speaker { Speaker }
import ./tune { Note }

pub var tonight = Night(1, [Memory(); 6])

// The clock waits at dusk until the player is ready.
pub var has_begun = false

live muting = storage.slot("muted", false)
pub live is_muted = @muting.value

pub fn toggle_sound() { @muting.set(not @is_muted) }

pub fn play(note: Note) {
  Speaker.switch_on()
  @has_begun = true
  make_heard(@tonight.play(note))
}

fn make_heard(made: Sound?) {
  sound = made else return
  if @is_muted { return }
  if sound.is_played { Speaker.chime(sound.turn.note) }
  for who in sound.voices { Speaker.hum(who, sound.turn.note) }
}

task keep_time {
  run while @has_begun and not @tonight.is_won()

  loop {
    await sleep(1s / ticks_a_second)
    make_heard(@tonight.tick())
  }
}

// Once the burrow is quiet, the crickets outside can be heard for a little while.
task crickets {
  run while @tonight.is_won()

  for pause in [1500ms, 700ms, 2s, 600ms, 700ms, 3s, 800ms] {
    await sleep(pause)
    if not @is_muted { Speaker.chirp() }
  }
}
