// The songs and the choice of one, which are saved apart from the diary, to outlast a litter.
import json { Json }
import unicode
import ./song { Song, fewest_notes, first_songs, most_notes }
import ./tune { Note }

pub const most_songs = 12
pub const longest_name = 24

pub type Refusal =
  | book_is_full
  | no_name
  | long_name
  | name_is_taken
  | too_few_notes
  | too_many_notes

pub type Book { pub readonly own_songs: List<Song>, pub readonly chosen_id: Text? }
  claim first_songs.size + @own_songs.size <= most_songs

pub Book is Json

pub fn Book.new() -> Book { Book { own_songs: [], chosen_id: none } }

pub fn Book.songs(self) -> List<Song> { first_songs + @own_songs }

pub fn Book.chosen(self) -> Song? { @songs().first_where(song => song.id == @chosen_id) }

pub fn Book.add(edit self, id: Str, typed_name: Str, notes: [Note]) {
  spec trimmed = unicode.trim(typed_name)
  claim succeeds
    == (old @songs().size < 12
      and 3 <= notes.size <= 16
      and 1 <= unicode.grapheme_count(trimmed) <= 24
      and every song in old @songs() { unicode.name_key(song.name) != unicode.name_key(trimmed) })
  claim if fails { identical(self, old self) }
  claim if succeeds {
    @own_songs.last() is some(added)
      and added.id == id
      and added.name == trimmed
      and added.notes == notes
      and @own_songs == old @own_songs + [added]
  }

  claim @chosen_id == old @chosen_id

  name = unicode.trim(typed_name)
  if @songs().size >= most_songs { fail Refusal.book_is_full }
  if unicode.grapheme_count(name) < 1 { fail Refusal.no_name }
  if unicode.grapheme_count(name) > longest_name { fail Refusal.long_name }
  if @songs().any(song => unicode.name_key(song.name) == unicode.name_key(name)) {
    fail Refusal.name_is_taken
  }

  if notes.size < fewest_notes { fail Refusal.too_few_notes }
  if notes.size > most_notes { fail Refusal.too_many_notes }
  @own_songs.push(Song { id, name, notes })
}

pub fn Book.remove(edit self, id: Str) {
  claim @own_songs == (old @own_songs).filter(song => song.id != id)
  claim @chosen_id
    == if old @chosen_id == id and @own_songs != old @own_songs { none } else { old @chosen_id }

  if @chosen_id == id and @own_songs.any(song => song.id == id) { @chosen_id = none }
  @own_songs.retain(song => song.id != id)
}

// A tab that was frozen may offer a song that has gone, and choosing that is choosing no song.
pub fn Book.choose(edit self, id: Text?) {
  claim @own_songs == old @own_songs and @chosen_id == id

  @chosen_id = id
}
