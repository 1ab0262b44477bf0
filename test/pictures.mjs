// Plays a round and notes its pictures and its words, so that one in which the browser's graphics
// are reset can be compared with one in which they aren't.
import assert from "node:assert/strict"

// This runs in the tab. Frames come only when they're asked for, so a round can be played twice.
function prepare() {
  const pause = () => new Promise(resolve => setTimeout(resolve))
  window.until = async condition => { while (!condition()) await pause() }

  let now = 0, last_id = 0
  const callbacks = new Map()
  window.requestAnimationFrame = callback => { callbacks.set(++last_id, callback); return last_id }
  window.cancelAnimationFrame = id => callbacks.delete(id)
  window.run_frames = async (count, ms) => {
    for (let i = 0; i < count; i++) {
      now += ms
      for (const [id, callback] of [...callbacks]) if (callbacks.delete(id)) callback(now)
      await pause()
    }
  }

  // Every canvas that the page draws on, whether it's shown or not.
  window.pens = new Set()
  const get_context = HTMLCanvasElement.prototype.getContext
  HTMLCanvasElement.prototype.getContext = function (...options) {
    const pen = get_context.apply(this, options)
    pens.add(pen)
    return pen
  }

  const make_address = URL.createObjectURL
  URL.createObjectURL = file => make_address(window.saved = file)

  window.click = async label => {
    const find = () => [...document.querySelectorAll("button")].find(
      button => button.textContent.startsWith(label),
    )

    await until(find)
    find().click()
    await pause()
    await run_frames(2, 0)
  }

  // Reading a canvas's own pixels would take it off the GPU.
  window.pixels_of = async picture => {
    const { width, height } = picture
    const pen = new OffscreenCanvas(width, height).getContext("2d", { willReadFrequently: true })
    pen.drawImage(await createImageBitmap(picture), 0, 0)
    return { width, base64: new Uint8Array(pen.getImageData(0, 0, width, height).data).toBase64() }
  }
}

// Any `disturb` is called before each look at the page. Returns what was seen at each.
export async function play(browser, disturb) {
  const tab = await browser.open_tab(prepare), seen = []
  const click = label => tab.run(it => click(it), label)
  const wait = seconds => tab.run(count => run_frames(count, 250), seconds * 4)
  const news = () => tab.run(() => document.querySelector("#news").textContent)

  async function note(when, canvases) {
    await tab.run(() => run_frames(2, 0))
    seen.push({ name: `${when}: the words`, words: await tab.run(() => document.body.innerText) })
    for (const id of canvases) {
      const picture = await tab.run(it => pixels_of(document.getElementById(it)), id)
      seen.push({ name: `${when}: ${id}`, picture })
    }
  }

  async function look(when, canvases) {
    await disturb?.(tab)
    await note(when, canvases)
  }

  async function save(name) {
    const picture = await tab.run(async () => {
      window.saved = null
      await click("Save picture")
      await until(() => saved)
      return pixels_of(await createImageBitmap(saved))
    })

    seen.push({ name, picture })
  }

  const [live, past] = [["room", "clay"], ["past-room", "past-clay"]]
  for (const label of ["Free play", "Kick", "Kick", "Kick"]) await click(label)
  await wait(4.25)
  await click("Kick")
  await wait(3.5)
  await click("Roll")
  await wait(11)
  assert.equal(await news(), "Marble 1 made 2 loops and landed in the Plum cup.")
  await look("after a roll", live)

  await click("Look back")
  await look("in Look back", past)
  for (const moment of [300, 1100, 600]) {
    await tab.run(it => {
      const slider = document.querySelector("[aria-label=Moment]")
      slider.value = it
      slider.dispatchEvent(new Event("input", { bubbles: true }))
    }, moment)
    await note(`wound to ${moment}`, past)
  }

  await click("Close")
  await note("after Close", live)

  await click("Fire a plate")
  await look("with the plate open", ["plate", ...live])
  await save("the saved picture")
  if (disturb) await tab.run(() => document.querySelector("#plate").getContext("2d").reset())
  await save("the picture that's saved before the plate is back")
  await click("Back to the wheel")

  await click("Roll")
  await wait(1.5)
  await look("in mid-roll", live)
  await wait(3)
  assert.match(await news(), /^Marble 2 made/)
  await note("after a second roll", live)

  await click("Start over")
  await note("after Start over", live)
  await tab.close()
  return seen
}

// A line that's painted in pieces has other edges than one that's painted whole. So this counts the
// pixels of one picture that are far outside the colors at and round that place in the other.
function count_strays(one, other) {
  const [ours, theirs] = [one, other].map(picture => Buffer.from(picture.base64, "base64"))
  const row = 4 * one.width, around = [-row, 0, row].flatMap(up => [up - 4, up, up + 4])
  const strays = new Set()
  for (let at = 0; at < ours.length; at++) {
    if (ours[at] === theirs[at]) continue
    const near = around.map(step => theirs[at + step] ?? theirs[at])
    if (ours[at] < Math.min(...near) - 50 || ours[at] > Math.max(...near) + 50) strays.add(at >> 2)
  }

  return strays.size
}

export function expect_same(seen, wanted, title) {
  const wrong = seen.flatMap(({ name, words, picture }, i) => {
    if (!picture) return words === wanted[i].words ? [] : [name]
    const count = count_strays(picture, wanted[i].picture) + count_strays(wanted[i].picture, picture)
    return count === 0 ? [] : [`${name}, in ${count} pixels`]
  })

  if (wrong.length > 0) process.exitCode = 1
  console.log(`${title}: ${wrong.length > 0 ? ["wrong", ...wrong].join("\n  ") : "passed"}`)
}
