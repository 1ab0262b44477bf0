// Plays a round and notes its pictures and its words, so that one in which the browser's graphics
// are reset can be compared with one in which they aren't.
import assert from "node:assert/strict"
import { open_game } from "./game.mjs"

// Any `disturb` is called before each look at the page. Returns what was seen at each.
export async function play(browser, disturb) {
  const tab = await open_game(browser), seen = []
  const { click, wait, news } = tab

  async function note(when, canvases) {
    await tab.run(() => run_frames(2, 0))
    seen.push({ name: `${when}: the words`, words: await tab.run(() => document.body.innerText) })
    for (const id of canvases) {
      const picture = await tab.run(it => pixels_of(document.getElementById(it)), id)
      seen.push({ name: `${when}: ${id}`, picture })
    }
  }

  async function look(when, canvases) {
    await disturb?.(tab)
    await note(when, canvases)
  }

  async function save(name) {
    const picture = await tab.run(async () => {
      window.saved = null
      await click("Save picture")
      await until(() => saved)
      return pixels_of(await createImageBitmap(saved))
    })

    seen.push({ name, picture })
  }

  const [live, past] = [["room", "clay"], ["past-room", "past-clay"]]
  for (const label of ["Free play", "Kick", "Kick", "Kick"]) await click(label)
  await wait(4.25)
  await click("Kick")
  await wait(3.5)
  await click("Roll")
  await wait(11)
  assert.equal(await news(), "Marble 1 made 2 loops and landed in the Plum cup.")
  await look("after a roll", live)

  await click("Look back")
  await look("in Look back", past)
  for (const moment of [300, 1100, 600]) {
    await tab.run(it => {
      const slider = document.querySelector("[aria-label=Moment]")
      slider.value = it
      slider.dispatchEvent(new Event("input", { bubbles: true }))
    }, moment)
    await note(`wound to ${moment}`, past)
  }

  await click("Close")
  await note("after Close", live)

  await click("Fire a plate")
  await look("with the plate open", ["plate", ...live])
  await save("the saved picture")
  if (disturb) await tab.run(() => document.querySelector("#plate").getContext("2d").reset())
  await save("the picture that's saved before the plate is back")
  await click("Back to the wheel")

  await click("Roll")
  await wait(1.5)
  await look("in mid-roll", live)
  await wait(3)
  assert.match(await news(), /^Marble 2 made/)
  await note("after a second roll", live)

  await click("Start over")
  await note("after Start over", live)
  await tab.close()
  return seen
}

// A line that's painted in pieces has other edges than one that's painted whole. So this counts the
// pixels of one picture that are far outside the colors at and round that place in the other.
function count_strays(one, other) {
  const [ours, theirs] = [one, other].map(picture => Buffer.from(picture.base64, "base64"))
  const row = 4 * one.width, around = [-row, 0, row].flatMap(up => [up - 4, up, up + 4])
  const strays = new Set()
  for (let at = 0; at < ours.length; at++) {
    if (ours[at] === theirs[at]) continue
    const near = around.map(step => theirs[at + step] ?? theirs[at])
    if (ours[at] < Math.min(...near) - 50 || ours[at] > Math.max(...near) + 50) strays.add(at >> 2)
  }

  return strays.size
}

export function expect_same(seen, wanted, title) {
  const wrong = seen.flatMap(({ name, words, picture }, i) => {
    if (!picture) return words === wanted[i].words ? [] : [name]
    const count = count_strays(picture, wanted[i].picture) + count_strays(wanted[i].picture, picture)
    return count === 0 ? [] : [`${name}, in ${count} pixels`]
  })

  if (wrong.length > 0) process.exitCode = 1
  console.log(`${title}: ${wrong.length > 0 ? ["wrong", ...wrong].join("\n  ") : "passed"}`)
}
