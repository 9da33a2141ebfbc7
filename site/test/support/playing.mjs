// How the scripts play a night, and tell how it's going.
export const lullaby = ["mi", "sol", "mi", "re", "do"]

export const isWon = async page => (await page.texts(".goodnight")).length > 0

// Gives a function that picks each key in turn for someone who follows this tune round and round.
// That's its next key, unless only other keys have a star, and then the lowest of those.
export function follower(page, tune) {
  let at = 0
  return async () => {
    const next = tune[at % tune.length], starred = await page.texts(".key:has(.spark) .syllable")
    const note = starred.length === 0 || starred.includes(next) ? next : starred[0]
    if (note === next) at += 1
    return note
  }
}
