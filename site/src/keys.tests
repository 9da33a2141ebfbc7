// What the keys' marks show, what's said of them, and what the note then does.
import json
import random
import test_tabs { BrowserTab, css, open_tab, wait }
import ./cast { Who }
import ./driving { SilentSpeaker, open_night, open_with_saved, type_tune }
import ./speaker { Speaker }

with test_tabs, Speaker = SilentSpeaker {}

// Gives "a", "a or b" and "a, b or c".
fn spelled(items: [Text], joiner: Str) -> Text {
  (most, last) = items.join(",").cut_last(',')
  if last is some(item) { "{most.replace(",", ", ")} {joiner} {item}" } else { most }
}

fn names_in(tab: BrowserTab, bed: Str) -> List<Text> { tab.texts(css(".bed{bed} h2 span")) }

test "the advice and the descriptions say what the marks show, and the note then does it" {
  set_time_limit(120s)
  var rng = random.new(each(1, 2, 3))
  tab = open_night(each(1, 3, 5))
  tune = List.filled_by(4, _ => Note.all[rng.below(5)])
  for at in 0..50 {
    if tab.is_disabled("do") { return }
    starred = tab.texts(css(".key:has(.spark) .syllable"))
    if tab.has_text(css(".bedside p"), "✦") {
      named = if starred.is_empty() { "" } else { ": {spelled(starred, "or")}" }
      expect tab.has_text(css(".bedside p"), "for a surprise{named}.")
    }

    for note in Note.all {
      description = tab.attribute(note.name, "aria-description") else ""
      expect description.starts_with("Surprises") == starred.has(note.name)
      expect description.contains("Soothes") == (tab.count(css(".note-{note.name} .dot")) > 0)
    }

    note = if rng.below(5) == 0 { Note.all[rng.below(5)] } else { tune[at % 4] }
    description = tab.attribute(note.name, "aria-description") else ""
    dotted = Who.all.filter(who => tab.count(css(".note-{note.name} .dot.who-{who.name}")) == 1)
    tab.press(letter(note).lower_ascii())
    (surprised, soothed) =
      (names_in(tab, ":has(.is-delighted)"), names_in(tab, ":has(.is-soothed, .hummed)"))
    expect soothed == dotted.map(who => copy words.name(who))
    sentences = [("Surprises", surprised), ("Soothes", soothed)]
      .filter(((_, names)) => not names.is_empty())
      .map(((verb, names)) => "{verb} {spelled(names, "and")}.")
    expect description == sentences.join(" ")
    wait(900ms)
  }
}

test "a key that has both marks says whom it surprises first" {
  tab = open_tab("/")
  type_tune(tab, "aasasasaaasaaaa")
  expect tab.attribute("re", "aria-description")
    == "Surprises Pip. Soothes Thimble, Bramble and Wren."
}

test "the advice names two starred keys, or one, or none" {
  (row, ending) = each(
    ([100, 0, 100, 100, 0], "surprise: re or la."),
    ([100, 100, 100, 100, 0], "surprise: la."),
    ([100, 100, 100, 100, 100], "surprise."),
  )

  memory = json.fill(`{"strengths": ?}`, [row; 5])
  tab = open_with_saved(
    "diary",
    "\{\"nights\": [], \"memories\": [{List.filled(6, memory).join(",")}]}",
  )
  type_tune(tab, "adfadf")
  expect tab.texts(css(".bedside p")) == ["Pip is fidgeting. Play a key marked ✦ for a {ending}"]
}
