// What the page calls the youngsters, the nights that are won and the songs. What it tells the
// player to do is in dusk.stet and advice.stet.
import ./book { Refusal, longest_name, most_songs }
import ./cast { Who }
import ./diary { Entry }
import ./practice { Progress, rounds_to_teach }
import ./song { fewest_notes, most_notes }
import ./youngster { Reaction, Youngster }

pub table name(who: Who) -> Str {
  :moss    => "Moss"
  :pip     => "Pip"
  :clover  => "Clover"
  :thimble => "Thimble"
  :bramble => "Bramble"
  :wren    => "Wren"
}

pub fn names(several: [Who]) -> Text {
  if several.is_empty() { "nobody" } else { listed(several.map(who => name(who)), "and") }
}

pub fn are(some_of_them: [Who]) -> Text {
  "{names(some_of_them)} {if some_of_them.size == 1 { "is" } else { "are" }}"
}

// Gives "do", "do or re" and "do, re or mi".
pub fn listed(items: [Str], joiner: Str) -> Text {
  if items.size < 2 { return items.join("") }
  "{items[..items.size - 1].join(", ")} {joiner} {items[items.size - 1]}"
}

pub table nature(who: Who) -> Str {
  :moss    => "dozy"
  :pip     => "curious"
  :clover  => "musical"
  :thimble => "timid"
  :bramble => "curious"
  :wren    => "light sleeper"
}

pub table Mood | label: Str {
  awake        | "wide awake"
  fidgeting    | "fidgeting"
  drowsy       | "drowsy"
  humming      | "humming"
  asleep       | "fast asleep"
  stirring     | "stirring"
}

pub fn mood(youngster: Youngster) -> Mood {
  if youngster.is_sleeping_lightly() { return :stirring }
  if youngster.is_asleep() { return :asleep }
  if youngster.is_fidgeting() { return :fidgeting }
  if youngster.hum is not none { return :humming }
  if youngster.is_drowsy() { :drowsy } else { :awake }
}

pub table murmur(reaction: Reaction) -> Str {
  :listening => "?"
  :soothed   => "♥"
  :bored     => "hmph"
  :intrigued => "oh?"
  :delighted => "ooh!"
  :startled  => "eep!"
  :hurried   => "too fast!"
}

pub fn summary(entry: Entry, night_number: Int) -> Text {
  sung = entry.song else return time_and_notes(entry)
  news = if sung.progress == :by_heart(night_number) { " They know it by heart!" } else { "" }
  "{time_and_notes(entry)} The song was {sung.name}.{news}"
}

fn time_and_notes(entry: Entry) -> Text {
  time = "{entry.seconds / 60}:{(entry.seconds % 60).zero_pad(2)}"
  played = entry.notes_played.with_noun("note", "notes")
  if entry.notes_carried == 0 { return "It took {time}, and you played {played}." }
  if entry.notes_played == 0 {
    return "It took {time}, and they hummed all {entry.notes_carried} notes."
  }

  "It took {time}. You played {played}, and they hummed {entry.notes_carried} by themselves."
}

pub table temperament(who: Who) -> Str {
  :moss    => "Slow to learn and quick to doze. Moss hardly notices a wrong note."
  :pip     => "Learns in a moment, and is bored in the next. Pip fidgets after five familiar steps, until something surprising happens."
  :clover  => "Has a good ear, and loves a tune that goes where it should. Clover is among the first to sing."
  :thimble => "Melts at a familiar step, but jumps at a strange one. A surprise sets Thimble back further than anyone."
  :bramble => "Isn't tired, thank you. Bramble settles slowest of all, and needs a surprise after eight familiar steps."
  :wren    => "Drops off easily enough, but never for long. Wren spends half of each nap stirring."
}

pub fn progress_label(progress: Progress) -> Text {
  match progress {
    :played(0) => "New"
    :played(rounds) => "Played {rounds} of {rounds_to_teach} times"
    :taught => "Taught"
    :by_heart(night_number) => "By heart since night {night_number}"
  }
}

pub table refusal(reason: Refusal) -> Text {
  :book_is_full   => "The book is full, at {most_songs} songs. Remove one of yours to make room."
  :no_name        => "A song needs a name."
  :long_name      => "A name can have at most {longest_name} characters."
  :name_is_taken  => "The book already has a song with that name."
  :too_few_notes  => "A song needs at least {fewest_notes} notes."
  :too_many_notes => "A song can have at most {most_notes} notes."
}
