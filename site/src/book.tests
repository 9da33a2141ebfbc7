const three_notes: List<Note> = [:la, :sol, :mi]

fn names_in(book: Book) -> List<Text> { book.own_songs.map(song => copy song.name) }

test "a song has 3 to 16 notes" {
  var book = Book()
  expect book.add("a", "Two", [Note.do; 2]) fails Refusal.too_few_notes
  expect book.add("b", "Seventeen", [Note.do; 17]) fails Refusal.too_many_notes
  book.add("c", "Three", [Note.do; 3])
  book.add("d", "Sixteen", [Note.do; 16])
  expect names_in(book) == ["Three", "Sixteen"]
}

test "a name has 1 to 24 characters once it's trimmed, as a reader would count them" {
  character = each("x", "é", "e\u{301}", "👨\u{200d}👩\u{200d}👧")
  var book = Book()
  expect book.add("a", "", three_notes) fails Refusal.no_name
  expect book.add("b", " \t\u{a0}\u{3000}", three_notes) fails Refusal.no_name
  expect book.add("c", character.repeat(25), three_notes) fails Refusal.long_name
  book.add("d", character, three_notes)
  book.add("e", "\u{a0} {character.repeat(24)} ", three_notes)
  expect names_in(book) == [character, character.repeat(24)]
}

test "a name is unique whatever its case" {
  var book = Book()
  book.add("a", "Été", three_notes)
  expect book.add(
    "b",
    each(" little burrow ", "ÉTÉ", "e\u{301}te\u{301}"),
    three_notes,
  ) fails Refusal.name_is_taken
}

test "twelve songs fill the book, counting the first three, until one is removed" {
  var book = Book()
  for number in 4..=12 { book.add("{number}", "Song {number}", three_notes) }
  expect book.add("13", "Song 13", three_notes) fails Refusal.book_is_full
  book.remove("7")
  book.add("13", "Song 7", three_notes)
  expect book.songs().size == 12 and json.decode<Book>(json.encode(book)) == book
}

test "only removing the chosen song clears the choice, and the first songs stay" {
  var book = Book()
  for id in ["a", "b"] { book.add(id, id, three_notes) }
  book.choose("b")
  book.remove("a")
  expect book.chosen()?.name == "b"
  book.remove("b")
  expect book == Book()
  book.choose("little-lamb")
  book.remove("little-lamb")
  expect book.chosen()?.name == "Little Lamb" and book.songs().size == 3
}
