#!/usr/bin/env node
// What makes a sound, and what doesn't. A page test can't hear, so this counts the tones.
import assert from "node:assert/strict"
import { with_chromium } from "./chromium.mjs"
import { open_game } from "./game.mjs"

await with_chromium([], async browser => {
  const tab = await open_game(browser)
  await tab.click("Free play")
  await tab.run(() => {
    const start = OscillatorNode.prototype.start
    OscillatorNode.prototype.start = function (...when) {
      window.tones++
      start.apply(this, when)
    }
  })

  // Whether a tone starts within four seconds, in which a roll on the still wheel ends.
  async function is_heard(label) {
    await tab.run(() => { window.tones = 0 })
    await tab.click(label)
    await tab.wait(4)
    return tab.run(() => tones > 0)
  }

  assert.equal(await is_heard("Roll"), true)
  assert.equal(await is_heard("Kick"), true)

  const moment = () => tab.run(() => document.querySelector("[aria-label=Moment]").value)
  await tab.click("Look back")
  const end = await moment()
  assert.equal(await is_heard("Play"), false)
  assert.equal(await moment(), end)
  await tab.click("Close")

  for (const label of ["Start over", "Mute"]) await tab.click(label)
  assert.equal(await is_heard("Roll"), false)
  assert.match(await tab.news(), /^Marble 1 made/)
  assert.equal(await is_heard("Kick"), false)
})
