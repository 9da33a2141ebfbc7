// The diary of nights, in which the litter's share of the tune can be seen to grow.
import widgets/dialog
import ./dialogs
import ./diary { Entry }
import ./game
import ./shelf
import ./words

pub view History() {
  if shelf.latest.nights.is_empty() {
    <p>"Nothing yet. A night goes in the diary once all six are asleep."</p>
  } else {
    <p class="legend">
      <span class="yours">"Your notes"</span><span class="theirs">"Theirs"</span>
    </p>
    <ol>
      for index, entry in shelf.latest.nights key index { <Line number={index + 1} entry={entry}/> }
    </ol>
    <button class="ghost" on.click={await offer_new_litter()}>
      "Start again with a new litter"
    </button>
  }
}

view Line(number: Int, entry: Entry) {
  <li>
    <b>"Night {number}"</b>
    <div class="share" aria-hidden="true">
      <div class="yours" style.flex-grow={entry.notes_played}></div>
      <div class="theirs" style.flex-grow={entry.notes_carried}></div>
    </div>
    <small>{words.summary(entry, number)}</small>
  </li>
}

fn offer_new_litter() {
  is_sure = await dialog.confirm(
    "Start again with a new litter?",
    detail: "The diary and everything that they've learned will be forgotten.",
    accept: "Start again",
    decline: "Keep this litter",
    is_destructive: true,
  )

  if not is_sure { return }
  game.start_new_litter()
  dialogs.show(none)
}
