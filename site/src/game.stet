// The night that's being played, and the clock that moves it on.
import ./cast { ticks_a_second }
import ./memory { Memory }
import ./night { Night }
import ./tune { Note }

pub var tonight = Night(1, [Memory(); 6])

// The clock waits at dusk until the player is ready.
pub var has_begun = false

pub fn play(note: Note) {
  @has_begun = true
  _ = @tonight.play(note)
}

task keep_time {
  run while @has_begun and not @tonight.is_won()

  loop {
    await sleep(1s / ticks_a_second)
    _ = @tonight.tick()
  }
}
