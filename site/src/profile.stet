// A closer look at one youngster: its temperament, and what it has learned.
import ./chart { Chart }
import ./memory { Memory }
import ./portrait { Portrait }
import ./singing
import ./tune { Note, Step }
import ./words
import ./youngster { Youngster }

pub view Profile(youngster: Youngster, night_number: Int) {
  live who = youngster.who
  live lessons = Note.all.filter_map(from => lesson(youngster.memory, from))

  <div class="profile">
    <div class="about">
      <div class="likeness"><Portrait youngster={youngster}/></div>
      <p>{words.temperament(@who)}</p>
      <p class="habits">
        "Sleeps deeply for {@who.deep_sleep} seconds, then stirs for {@who.light_sleep}. "
        if singing.has_voice(youngster, night_number) {
          "Hums when drowsy."
        } else {
          "Too shy to hum until night {@who.finds_voice}."
        }
      </p>
    </div>
    <div>
      <Chart memory={youngster.memory}/>
      <ul class="lessons">
        for line in @lessons { <li>{line}</li> }
      </ul>
      <p class="legend">
        if @lessons.is_empty() { "{words.name(@who)} doesn't expect anything yet. " }
        "A solid arrow is a step that's expected, and a dotted one has only been heard."
      </p>
    </div>
  </div>
}

fn lesson(memory: Memory, from: Note) -> Text? {
  expected = Note.all.filter(to => memory.expects(Step { from, to }))
  if expected.is_empty() { return none }
  "After {from.name}, expects {expected.map(note => note.name).join(" or ")}"
}
