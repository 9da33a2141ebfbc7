// Once the burrow is quiet, the crickets outside can be heard for a little while.
import ./muting
import ./speaker { Speaker }

// This draws nothing. They chirp from when it appears, and stop if it goes.
pub view Crickets() {
  task chirp {
    for pause in [1500ms, 700ms, 2s, 600ms, 700ms, 3s, 800ms] {
      await sleep(pause)
      if not muting.is_muted { Speaker.chirp() }
    }
  }
}
