const familiar = Turn { from: :mi, note: :sol }
const surprise = Turn { from: :mi, note: :do }

// This youngster expects sol after mi, and has just heard mi.
fn listener(who: Who, drowsiness: Points = 500) -> Youngster {
  var memory = Memory()
  for _ in 0..10 { memory.learn(Step { from: :mi, to: :sol }, 30) }
  Youngster { who, memory, drowsiness, caught_last_note: true }
}

fn after(take youngster: Youngster, turns: [Turn]) -> Youngster {
  for turn in turns { youngster.hear(turn) }
  youngster
}

// This one fell asleep so many ticks ago.
fn sleeper(who: Who, ticks: Int) -> Youngster {
  var youngster = listener(who, drowsiness: full_drowsiness)
  for _ in 0..=ticks { youngster.tick(false) }
  youngster
}

test "the same note soothes a youngster who expects it, and not one who doesn't" {
  expect after(listener(:clover), [familiar]).drowsiness == 542
  stranger = Youngster { ..listener(:clover), memory: Memory() }
  expect after(stranger, [familiar]).drowsiness == 500
}

test "the same surprise is taken differently by each temperament" {
  expect Who.all.map(who => after(listener(who), [surprise]).drowsiness)
    == [490, 500, 470, 390, 500, 460]
  expect listener(:thimble).reaction_to(surprise) == :startled
  expect listener(:pip).reaction_to(surprise) == :intrigued
}

test "a curious youngster fidgets until it gets a surprise" {
  expect not after(listener(:pip), List.filled(4, familiar)).is_fidgeting()
  fidgeter = after(listener(:pip), List.filled(5, familiar))
  expect fidgeter.is_fidgeting() and fidgeter.drowsiness == 675
  expect after(fidgeter, [familiar]).drowsiness == 663
  settled = after(fidgeter, [surprise])
  expect not settled.is_fidgeting() and settled.drowsiness == 765
}

test "a rushed note rouses even someone who expects it" {
  expect after(listener(:moss), [Turn { ..familiar, is_rushed: true }]).drowsiness == 460
}

test "a nap is deep, then light, and then over" {
  expect sleeper(:wren, 119).is_asleep() and not sleeper(:wren, 119).is_sleeping_lightly()
  expect sleeper(:wren, 120).is_sleeping_lightly() and sleeper(:wren, 239).is_sleeping_lightly()
  expect sleeper(:wren, 240).is_drowsy()
  expect sleeper(:moss, 240).is_asleep()
}

test "a surprise or a rush breaks light sleep, but not deep sleep" {
  jolt = each(surprise, Turn { ..familiar, is_rushed: true })
  expect after(sleeper(:wren, 119), [jolt]).is_asleep()
  expect after(sleeper(:wren, 120), [jolt]).is_awake()
  expect after(sleeper(:wren, 120), [familiar]).is_asleep()
}

test "the curious sleep through a surprise" {
  expect sleeper(:pip, 300).is_sleeping_lightly()
  expect after(sleeper(:pip, 300), [surprise]).is_asleep()
}

test "a step isn't learned unless both of its notes were heard awake" {
  notes: List<Note> = [:mi, :do, :la, :re]
  turns = List.filled_by(3, i => Turn { from: notes[i], note: notes[i + 1] })

  // The do wakes Wren, so la is the first note that she really hears.
  memory = after(sleeper(:wren, 120), turns).memory
  expect not memory.has_heard(Step { from: :mi, to: :do })
  expect not memory.has_heard(Step { from: :do, to: :la })
  expect memory.has_heard(Step { from: :la, to: :re })
}
