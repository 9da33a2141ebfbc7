// What the page says before a night begins.
import ./advice { lesson, suggested_tune }
import ./diary { Diary }
import ./night { Night }
import ./song { Song }

pub fn at_dusk(night: Night, diary: Diary, songs: [Song]) -> Text {
  if lesson(night) is some(request) { return "{news(night.number)}. {request}" }
  if night.number == 5 and night.practice is some(practice) {
    if practice.progress is :by_heart(_) { return full_moon("they know the tune by heart") }
    return full_moon("they've been taught {practice.song.name}")
  }

  text = usual(night.number)
  if night.number < 6 or night.practice?.progress == :taught { return text }
  next = songs.first_where(song => diary.progress(song) is not :by_heart(_)) else return text
  "{text} Try {next.name}, in the Songbook."
}

// While there's a song to teach, this is all that comes before the lesson. So it suggests neither
// another tune nor lifting your hands.
table news(night_number: Int) -> Str {
  2    => "Listen for Clover and Wren once they're drowsy"
  3    => "Moss and Pip have been practicing too"
  4    => "Even Thimble and Bramble will join in tonight"
  5    => "The moon is full"
  else => "It's bedtime"
}

pub table usual(night_number: Int) -> Text {
  1    => "{news(1)}. Make up a short tune, and play it slowly, round and round, until all six are asleep. Try {suggested_tune}."
  2    => "They remember last night's tune. Play it again, and {mid_sentence(news(2))}."
  3    => "{news(3)}. When someone starts to hum, try lifting your hands."
  4    => "{news(4)}, and they can carry the tune a long way."
  5    => full_moon("they know the tune well")
  else => "The lullaby is theirs now. Listen, play along, or teach them a new one."
}

fn full_moon(how_far_along: Str) -> Text {
  "{news(5)}, and {how_far_along}. Perhaps they won't need you at all."
}

fn mid_sentence(clause: Str) -> Text { clause[..1].lower_ascii() + clause[1..] }
