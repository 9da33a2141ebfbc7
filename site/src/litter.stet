// The row of nests, with each youngster's name, mood and meter.
import ./cast { Who, full_drowsiness }
import ./night { Night }
import ./portrait { Portrait }
import ./words
import ./youngster { Youngster }

pub view Litter(night: Night, on.choose: Who) {
  <ul class="litter" aria-label="The litter">
    for youngster in night.litter key youngster.who {
      <Bed
        youngster={youngster}
        notes_so_far={night.notes_so_far()}
        on.choose={on.choose(youngster.who)}
      />
    }
  </ul>
}

view Bed(youngster: Youngster, notes_so_far: Int, on.choose) {
  live mood = words.mood(youngster)

  <li id={youngster.who.name} class="bed who-{youngster.who.name} is-{@mood.name}">
    <div class="nest">
      <Portrait youngster={youngster}/>
      // A new key starts the animations again at each note.
      <Murmur youngster={youngster} key={if youngster.is_asleep() { -1 } else { notes_so_far }}/>
    </div>
    <h2><span>{words.name(youngster.who)}</span> <small>{words.nature(youngster.who)}</small></h2>
    <Meter youngster={youngster}/>
    <p class="mood">{@mood.label}</p>
    <button
      class="plain"
      aria-label="About {words.name(youngster.who)}"
      on.click={on.choose()}
    ></button>
  </li>
}

view Murmur(youngster: Youngster) {
  <div class="murmurs" aria-hidden="true">
    if youngster.is_asleep() {
      <span class="zzz">"z"</span><span class="zzz">"z"</span><span class="zzz">"z"</span>
    } else if youngster.hum is some(hum) {
      <span class="murmur hummed note-{hum.turn.note.name}">"♪ {hum.turn.note.name}"</span>
    } else if youngster.reaction is some(reaction) {
      <span class="murmur is-{reaction.name}">{words.murmur(reaction)}</span>
    }
  </div>
}

// It fills as the youngster gets drowsy, and then empties as the nap runs out.
view Meter(youngster: Youngster) {
  live percent = if youngster.is_asleep() {
    youngster.nap_left * 100 / youngster.who.nap_ticks()
  } else {
    youngster.drowsiness * 100 / full_drowsiness
  }

  <div
    class="meter"
    role="meter"
    aria-label={if youngster.is_asleep() { "Sleep left" } else { "Drowsiness" }}
    aria-valuenow={@percent}
  >
    <div style.width="{@percent}%"></div>
  </div>
}
