#!/usr/bin/env node
// A reset of the browser's graphics wipes every canvas. This plays one round with resets and one
// without, and expects the same pictures and the same words from both.
import assert from "node:assert/strict"
import { gpu_flags, with_chromium } from "./chromium.mjs"

// This runs in the tab. Frames come only when they're asked for, so a round can be played twice.
function prepare() {
  const pause = () => new Promise(resolve => setTimeout(resolve))
  window.until = async condition => { while (!condition()) await pause() }

  let now = 0, last_id = 0
  const callbacks = new Map()
  window.requestAnimationFrame = callback => { callbacks.set(++last_id, callback); return last_id }
  window.cancelAnimationFrame = id => callbacks.delete(id)
  window.run_frames = async (count, ms) => {
    for (let i = 0; i < count; i++) {
      now += ms
      for (const [id, callback] of [...callbacks]) if (callbacks.delete(id)) callback(now)
      await pause()
    }
  }

  // Every canvas that the page draws on, whether it's shown or not.
  window.pens = new Set()
  const get_context = HTMLCanvasElement.prototype.getContext
  HTMLCanvasElement.prototype.getContext = function (...options) {
    const pen = get_context.apply(this, options)
    pens.add(pen)
    return pen
  }

  const make_address = URL.createObjectURL
  URL.createObjectURL = file => make_address(window.saved = file)

  window.click = async label => {
    const find = () => [...document.querySelectorAll("button")].find(
      button => button.textContent.startsWith(label),
    )

    await until(find)
    find().click()
    await pause()
    await run_frames(2, 0)
  }

  // Reading a canvas's own pixels would take it off the GPU.
  window.pixels_of = async picture => {
    const { width, height } = picture
    const pen = new OffscreenCanvas(width, height).getContext("2d", { willReadFrequently: true })
    pen.drawImage(await createImageBitmap(picture), 0, 0)
    return { width, base64: new Uint8Array(pen.getImageData(0, 0, width, height).data).toBase64() }
  }
}

// Any `disturb` is called before each look at the page. Returns what was seen at each.
async function play(browser, disturb) {
  const tab = await browser.open_tab(prepare), seen = []
  const click = label => tab.run(it => click(it), label)
  const wait = seconds => tab.run(count => run_frames(count, 250), seconds * 4)
  const news = () => tab.run(() => document.querySelector("#news").textContent)

  async function note(when, canvases) {
    await tab.run(() => run_frames(2, 0))
    seen.push({ name: `${when}: the words`, words: await tab.run(() => document.body.innerText) })
    for (const id of canvases) {
      const picture = await tab.run(it => pixels_of(document.getElementById(it)), id)
      seen.push({ name: `${when}: ${id}`, picture })
    }
  }

  async function look(when, canvases) {
    await disturb?.(tab)
    await note(when, canvases)
  }

  async function save(name) {
    const picture = await tab.run(async () => {
      window.saved = null
      await click("Save picture")
      await until(() => saved)
      return pixels_of(await createImageBitmap(saved))
    })

    seen.push({ name, picture })
  }

  const [live, past] = [["room", "clay"], ["past-room", "past-clay"]]
  for (const label of ["Free play", "Kick", "Kick", "Kick"]) await click(label)
  await wait(4.25)
  await click("Kick")
  await wait(3.5)
  await click("Roll")
  await wait(11)
  assert.equal(await news(), "Marble 1 made 2 loops and landed in the Plum cup.")
  await look("after a roll", live)

  await click("Look back")
  await look("in Look back", past)
  for (const moment of [300, 1100, 600]) {
    await tab.run(it => {
      const slider = document.querySelector("[aria-label=Moment]")
      slider.value = it
      slider.dispatchEvent(new Event("input", { bubbles: true }))
    }, moment)
    await note(`wound to ${moment}`, past)
  }

  await click("Close")
  await note("after Close", live)

  await click("Fire a plate")
  await look("with the plate open", ["plate", ...live])
  await save("the saved picture")
  if (disturb) await tab.run(() => document.querySelector("#plate").getContext("2d").reset())
  await save("the picture that's saved before the plate is back")
  await click("Back to the wheel")

  await click("Roll")
  await wait(1.5)
  await look("in mid-roll", live)
  await wait(3)
  assert.match(await news(), /^Marble 2 made/)
  await note("after a second roll", live)

  await click("Start over")
  await note("after Start over", live)
  await tab.close()
  return seen
}

// A line that's painted in pieces has other edges than one that's painted whole. So this counts the
// pixels of one picture that are far outside the colors at and round that place in the other.
function count_strays(one, other) {
  const [ours, theirs] = [one, other].map(picture => Buffer.from(picture.base64, "base64"))
  const row = 4 * one.width, around = [-row, 0, row].flatMap(up => [up - 4, up, up + 4])
  const strays = new Set()
  for (let at = 0; at < ours.length; at++) {
    if (ours[at] === theirs[at]) continue
    const near = around.map(step => theirs[at + step] ?? theirs[at])
    if (ours[at] < Math.min(...near) - 50 || ours[at] > Math.max(...near) + 50) strays.add(at >> 2)
  }

  return strays.size
}

function expect_same(seen, wanted, title) {
  const wrong = seen.flatMap(({ name, words, picture }, i) => {
    if (!picture) return words === wanted[i].words ? [] : [name]
    const count = count_strays(picture, wanted[i].picture) + count_strays(wanted[i].picture, picture)
    return count === 0 ? [] : [`${name}, in ${count} pixels`]
  })

  if (wrong.length > 0) process.exitCode = 1
  console.log(`${title}: ${wrong.length > 0 ? ["wrong", ...wrong].join("\n  ") : "passed"}`)
}

// The page goes on getting frames while its graphics are gone.
async function crash_gpu(browser, tab) {
  await tab.run(() => {
    window.is_back = false
    document.querySelector("#room").oncontextrestored = () => { is_back = true }
  })

  await browser.send("Browser.crashGpuProcess")
  await tab.run(async () => {
    while (!is_back || [...pens].some(pen => pen.isContextLost())) await run_frames(1, 0)
  })
}

// A browser may take and give back its canvases one by one. This does that to some of them, in any
// order, with frames in between. `choose` gives the numbers of those that go, out of how many.
async function wipe_canvases(tab, choose, random) {
  const steps = []
  for (const number of choose(await tab.run(() => pens.size))) {
    const [from, to] = [random(), random()].sort()
    steps.push({ at: from, number, is_lost: true }, { at: to, number, is_lost: false })
  }

  await tab.run(async ordered => {
    for (const { number, is_lost } of ordered) {
      const pen = [...pens][number]
      pen.reset()
      pen.isContextLost = () => is_lost
      pen.canvas.dispatchEvent(new Event(is_lost ? "contextlost" : "contextrestored"))
      await run_frames(1, 0)
    }
  }, steps.sort((a, b) => a.at - b.at))
}

async function try_crashes(browser) {
  const wanted = await play(browser)
  expect_same(await play(browser, tab => crash_gpu(browser, tab)), wanted, "the GPU crashes")
}

async function try_wipes(browser) {
  const wanted = await play(browser)
  for (const seed of [1, 2, 3, 4, 5, 6]) {
    let state = seed * 7919
    const random = () => (state = state * 48271 % 2147483647) / 2147483647
    const choose = count => [...Array(count).keys()].filter(() => random() < seed / 10)
    const seen = await play(browser, tab => wipe_canvases(tab, choose, random))
    expect_same(seen, wanted, `some canvases are wiped, by seed ${seed}`)
  }
}

await Promise.all([with_chromium(gpu_flags, try_crashes), with_chromium([], try_wipes)])
