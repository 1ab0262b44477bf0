#!/usr/bin/env node
// Every picture comes back, whichever of the page's canvases are wiped.
import { with_chromium } from "./chromium.mjs"
import { expect_same, play } from "./pictures.mjs"

// A browser may take and give back its canvases one by one. This does that to some of them, in any
// order, with frames in between. `choose` gives the numbers of those that go, out of how many.
async function wipe_canvases(tab, choose, random) {
  const steps = []
  for (const number of choose(await tab.run(() => pens.size))) {
    const [from, to] = [random(), random()].sort()
    steps.push({ at: from, number, is_lost: true }, { at: to, number, is_lost: false })
  }

  await tab.run(async ordered => {
    for (const { number, is_lost } of ordered) {
      const pen = [...pens][number]
      pen.reset()
      pen.isContextLost = () => is_lost
      pen.canvas.dispatchEvent(new Event(is_lost ? "contextlost" : "contextrestored"))
      await run_frames(1, 0)
    }
  }, steps.sort((a, b) => a.at - b.at))
}

await with_chromium([], async browser => {
  const wanted = await play(browser)
  for (const seed of [1, 2, 3, 4, 5, 6]) {
    let state = seed * 7919
    const random = () => (state = state * 48271 % 2147483647) / 2147483647
    const choose = count => [...Array(count).keys()].filter(() => random() < seed / 10)
    const seen = await play(browser, tab => wipe_canvases(tab, choose, random))
    expect_same(seen, wanted, `some canvases are wiped, by seed ${seed}`)
  }
})
