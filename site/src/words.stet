// What the page says about each youngster.
import ./cast { Who }
import ./youngster { Reaction, Youngster }

pub table name(who: Who) -> Str {
  :moss    => "Moss"
  :pip     => "Pip"
  :clover  => "Clover"
  :thimble => "Thimble"
  :bramble => "Bramble"
  :wren    => "Wren"
}

pub table nature(who: Who) -> Str {
  :moss    => "dozy"
  :pip     => "curious"
  :clover  => "musical"
  :thimble => "timid"
  :bramble => "curious"
  :wren    => "light sleeper"
}

pub table Mood | label: Str {
  awake        | "wide awake"
  fidgeting    | "fidgeting"
  drowsy       | "drowsy"
  humming      | "humming"
  asleep       | "fast asleep"
  stirring     | "stirring"
}

pub fn mood(youngster: Youngster) -> Mood {
  if youngster.is_sleeping_lightly() { return :stirring }
  if youngster.is_asleep() { return :asleep }
  if youngster.is_fidgeting() { return :fidgeting }
  if youngster.hum is not none { return :humming }
  if youngster.is_drowsy() { :drowsy } else { :awake }
}

pub table murmur(reaction: Reaction) -> Str {
  :listening => "?"
  :soothed   => "♥"
  :bored     => "hmph"
  :intrigued => "oh?"
  :delighted => "ooh!"
  :startled  => "eep!"
  :hurried   => "too fast!"
}
