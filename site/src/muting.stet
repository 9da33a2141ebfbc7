// The Mute setting, which is saved, and which every tab shares.
import storage
import ./speaker { Speaker }

live setting = storage.slot("muted", false)
pub live is_muted = @setting.value

pub fn toggle() { @setting.set(not @is_muted) }

// It may be another tab that changes the setting.
task tell_speaker {
  restart on @is_muted

  Speaker.set_muted(@is_muted)
}
