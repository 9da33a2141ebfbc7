/* Everything that changes with the size of the screen. The sheets in src/ draw a roomy screen, and
   the selectors here start with .page so that they outrank those.

   A screen gets every block that it meets. No block undoes another, so their order doesn't matter.
   There are four kinds of screen, and any but a roomy one is small:

                         narrow: up to 700px wide   over 700px wide
     over 560px high     upright                    roomy
     short: up to 560px  cramped                    sideways
     up to 400px high    cramped                    cramped

   Narrow is where six nests in a row get tight, and short is where the garland no longer fits above
   them. 400px is about what a small phone has on its side. After moving a cutoff, run layout.tests.
*/

/* ---- The kinds of screen ---- */

/* Small. It doesn't scroll, and the nests take whatever height the rest leaves them. */
@media (width <= 700px), (height <= 560px) {
  div.page { height: max(100dvh, var(--least-height, 20rem)); grid-template-rows: auto minmax(0, 1fr) }
  .page main { grid-template-rows: minmax(0, 1fr) auto }
  .page .burrow { display: flex; flex-direction: column; justify-content: space-evenly }
  .page .litter { grid-auto-rows: minmax(0, 1fr); min-height: 0 }
  .page .bed { grid-template-rows: minmax(0, 1fr) auto auto auto }
  .page .bed h2 small { display: none }
  .page .mood { font-size: 0.75rem }
  .page .murmur { font-size: 0.85rem }
  .page .murmur.is-delighted { font-size: 1rem }
  .page .zzz { font-size: 1rem; top: 35% }
  .page .songline { margin-bottom: 0.7rem }
  .page .songline b { font-size: 0.85rem }
  .page .stave li { font-size: 0.75rem; line-height: 1.25rem }
  .page .due { right: -0.25rem; bottom: -0.5rem; width: 1.1rem; font-size: 0.8rem; line-height: 1.1rem }
}

/* Narrow. The scenery draws in, and if the screen is higher than it's wide, the nests take two rows. */
@media (width <= 700px) {
  .page .tools { gap: 0 }
  .page .moon { transform: translate(825px, 62px) scale(0.8) }
  .page .root { stroke-width: 2; opacity: 0.6 }
  .page .root.thick { stroke-width: 3.5 }
  .page .garland { --bead: 1.35rem; --gap: 0.45rem }

  @media (orientation: portrait) {
    div.page { --least-height: 28rem }
    .page .litter { grid-template-columns: repeat(3, minmax(0, 1fr)) }
    .page .nest { width: min(88%, max(3.8rem, 22dvh - 5rem - var(--song-room, 0rem) / 2)) }
  }
}

/* Short. The tally goes beside the title, and a key's letter beside its name. */
@media (height <= 560px) {
  .page > header hgroup { display: flex; align-items: baseline; gap: 1rem }
  .page main { padding-bottom: 0.6rem; gap: 0.2rem }
  .page .key { --marks-top: 0.2rem; min-height: 4rem; border-radius: 1rem; padding-bottom: 0.25rem; flex-direction: row; align-items: flex-end; justify-content: center }
  .page .hints { max-width: 5rem }

  @media (orientation: landscape) { .page .bedside { min-height: 2.9rem } }
  @media (orientation: portrait) { .page .bedside { min-height: 4.4rem } }
}

/* Upright or sideways, which is small but not cramped. */
@media (width <= 700px) and (height > 560px), (width > 700px) and (400px < height <= 560px) {
  .page .bed { gap: 0.15rem }
  .page .bed h2 { font-size: 1rem }
  .page .bedside p { font-size: 0.95rem }
  .page .bedside h2 { font-size: 1.25rem }
}

/* Upright. The advice runs to more lines. */
@media (width <= 700px) and (height > 560px) {
  .page .bedside { min-height: 5.75rem; padding-inline: 0.6rem }
  .page .key { min-height: calc(clamp(5.5rem, 13dvh, 7rem) - var(--pitch) * 0.2rem); border-radius: 1.1rem }

  @media (orientation: portrait) { .page .litter { row-gap: 0.7rem; margin-top: 0.2rem } }
}

/* Sideways. */
@media (width > 700px) and (400px < height <= 560px) {
  .page > header { height: 3.2rem; padding-top: 0.2rem }
  .page .burrow { padding-block: 0.3rem 0 }
}

/* Cramped. The gaps and the words are at their smallest. */
@media (width <= 700px) and (height <= 560px), (height <= 400px) {
  .page > header { height: 2.8rem; padding-block: 0; align-items: center }
  .page .burrow { padding: 0.2rem 0.6rem 0 }
  .page .litter { row-gap: 0.3rem; margin-top: 0 }
  .page .bed { gap: 0.1rem }
  .page .bed h2 { font-size: 0.875rem }
  .page .murmur { top: 0.15rem }
  .page .bedside { gap: 0.2rem 0.6rem }
  .page .bedside p { font-size: 0.875rem; line-height: 1.2 }
  .page .bedside h2 { font-size: 1.1rem }
  .page .bedside button { min-height: 2.1rem; padding-block: 0 }
}

/* ---- Parts that give way at a size of their own ---- */

/* The title is left to screen readers if there's no room for it beside the buttons, or no height for
   it above the tally. A phone that's 360px wide just keeps it. */
@media (width <= 359px), (width <= 560px) and (height <= 600px) {
  .page > header { height: 2.8rem; padding: 0 0.5rem; align-items: center; gap: 0 }
  .page h1 { position: absolute; clip-path: inset(50%) }
  .page .tally { font-size: 0.8rem }
}

/* These are the other narrow screens, which keep their title. */
@media (560px < width <= 700px), (359px < width <= 700px) and (height > 600px) {
  .page .tally { font-size: 0.85rem }

  @media (height > 560px) { .page > header { height: clamp(4.5rem, 11dvh, 7rem) } }
}

/* The moon goes where it would be behind the words or the buttons. */
@media (width <= 379px), (width <= 700px) and (height <= 600px) { .page .moon { display: none } }

/* The garland goes where the nests need its height. A phone that's 640px high just keeps it. */
@media (height <= 560px), (width <= 700px) and (height <= 639px) { .page .garland { display: none } }

/* A song needs room too. On a narrow screen up to 760px high, the nests are already as small as they
   can be, so it takes the garland's place. On any other, they give up the height that it takes. */
@media (width <= 700px) and (height <= 760px) { .page .has-song .garland { display: none } }
@media (width > 700px) and (height <= 560px) { .page .has-song { --song-room: 1.4rem } }
@media (width > 700px) and (height > 560px), (height > 760px) { .page .has-song { --song-room: 3rem } }

/* Where two rows of nests are close together, a sleeper's z's mustn't drift into the row above. */
@media (width <= 700px) and (height <= 660px) { .page .zzz { --drift: -14px } }

/* A laptop's window is roomy, but has no height to spare around the advice. */
@media (width > 700px) and (560px < height <= 720px) { .page .bedside { min-height: 3.75rem } }

/* A song's name makes the words longer, and there's no height to spare for a button below them. */
@media (orientation: landscape) {
  .page .bedside { flex-wrap: nowrap }
  .page .bedside button { flex: none }
}

/* The marks shrink on a small screen and in a low window, so that six still clear the key's name. */
@media (width <= 700px), (height <= 700px) {
  .page .key { --mark: min(1.05rem, 5vw) }
  .page .dot, .page .spark { font-size: 0.65rem }
  .page .syllable { font-size: 1.2rem }

  @media (height > 560px) {
    .page .key { --marks-top: 0.4rem }
    .page .hints { max-width: 3.5rem }
  }
}

/* A key's letter is no use with no keyboard, and a phone's keys are too narrow for it. */
@media (hover: none), (width <= 500px) { .page .key kbd { display: none } }
