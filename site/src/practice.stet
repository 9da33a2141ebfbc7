// Tonight's song as it goes round: which note is due, and whose rounds have been finished.
import json { Json }
import ./promises
import ./song { Song }
import ./tune { Note, Turn }

pub const rounds_to_teach = 3

pub type Rounds = Int where 0 <= it < rounds_to_teach

// How far one litter has come with one song.
pub type Progress = played(Rounds) | taught | by_heart(since_night: Int)
pub Progress is Json

pub fn Progress.is_taught(self) -> Bool { self is not :played(_) }

fn Progress.after_round(self) -> Progress {
  :played(rounds) = self else return self
  if rounds + 1 == rounds_to_teach { :taught } else { :played(rounds + 1) }
}

pub type Practice {
  pub readonly song: Song,
  pub readonly progress_at_dusk: Progress,
  // This has the player's rounds of tonight in it too.
  pub readonly progress: Progress,
  // The due note's place in the song.
  pub readonly place: Size = 0,
  // This round's due notes that the player played, and those that the litter has hummed since the
  // player last played anything.
  pub readonly played: Size = 0,
  pub readonly hummed: Size = 0,
  // Whether they've finished a round of theirs tonight, with the song taught.
  pub readonly is_sung_unaided: Bool = false,
}
  claim @played + @hummed <= @place < @song.notes.size
  claim if @is_sung_unaided { @progress.is_taught() }
  // No round makes a song by heart, since that takes a win, and none makes them forget it.
  claim if @progress is :by_heart(_) or @progress_at_dusk.is_taught() {
    @progress == @progress_at_dusk
  }
  claim every method {
    @song == old @song and @progress_at_dusk == old @progress_at_dusk
  }

pub fn Practice.new(song: Song, progress: Progress) -> Practice {
  Practice { song, progress_at_dusk: progress, progress }
}

pub fn Practice.due(self) -> Note { @song.notes[@place] }

pub fn Practice.hear(edit self, turn: Turn, is_played: Bool) {
  claim promises.is_moved_on_fairly(turn, is_played, old self, self)

  if is_played { @hummed = 0 }
  if turn.is_rushed or turn.note != @due() { return }
  if is_played { @played += 1 } else { @hummed += 1 }
  @place += 1
  if @place < @song.notes.size { return }

  if @played == @place { @progress = @progress.after_round() }
  if @hummed == @place and @progress.is_taught() { @is_sung_unaided = true }
  (@place, @played, @hummed) = (0, 0, 0)
}

pub fn Practice.end_phrase(edit self) { (@place, @played, @hummed) = (0, 0, 0) }
