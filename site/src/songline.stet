// Tonight's song above the keys, with its due note picked out.
import ./night { Night }
import ./stave { Stave }

pub view Songline(night: Night) {
  practice = night.practice else return

  <section class="songline" aria-label="Tonight's song">
    <b>{practice.song.name}</b>
    <Stave notes={practice.song.notes} due={night.due_note().map(_ => practice.place)}/>
  </section>
}
