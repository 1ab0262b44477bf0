#!/usr/bin/env node
// The mouse's cursor says what a press would take. A page test can't see a cursor.
import assert from "node:assert/strict"
import { with_chromium } from "./chromium.mjs"
import { open_game } from "./game.mjs"

// Each is a point of the room, in meters: to the right, away, and above the clay.
const knob = [0.278, 0, 0.0775], bamboo = [0.19, 0, 0.04], clay = [-0.1, 0.1, 0]
const floor = [-0.4, 0.2, 0]
const cup_at = degrees => {
  const radians = degrees * Math.PI / 180
  return [0.358 * Math.sin(radians), 0.358 * Math.cos(radians), -0.03]
}

// This runs in the tab, and is worked out afresh, and not by the page's camera.
function pixel_of([x, y, height]) {
  const box = document.querySelector("#room").getBoundingClientRect()
  const scale = Math.min(box.width / 0.94, box.height / 0.8)
  return {
    x: box.x + box.width / 2 + x * scale,
    y: box.y + box.height / 2 - (0.02 + 0.8 * y + 0.6 * height) * scale,
  }
}

await with_chromium([], async browser => {
  const tab = await open_game(browser)
  const ramp = () => tab.run(() => document.querySelector("#ramp").innerText)

  // Returns the cursor that the mouse then has.
  async function mouse(type, point, button = "none") {
    const pixel = await tab.run(pixel_of, point)
    await tab.tell("Input.dispatchMouseEvent", { type, button, clickCount: 1, ...pixel })
    return tab.run(async ({ x, y }) => {
      await run_frames(1, 0)
      return getComputedStyle(document.elementFromPoint(x, y)).cursor
    }, pixel)
  }

  async function cursors_over(points) {
    const cursors = []
    for (const point of points) cursors.push(await mouse("mouseMoved", point))
    return cursors
  }

  await tab.click("Free play")
  const places = [knob, bamboo, cup_at(210), clay, floor]
  assert.deepEqual(await cursors_over(places), ["grab", "grab", "grab", "crosshair", "auto"])

  await mouse("mouseMoved", knob)
  assert.equal(await mouse("mousePressed", knob, "left"), "grabbing")
  assert.equal(await mouse("mouseReleased", knob, "left"), "grab")

  // Only the left button takes the ramp to the clay.
  const at_first = await ramp()
  for (const button of ["right", "left"]) {
    for (const type of ["mousePressed", "mouseReleased"]) await mouse(type, clay, button)
    assert.equal(await ramp() === at_first, button === "right")
  }

  await tab.click("Wet sponge")
  assert.deepEqual(await cursors_over(places), places.map(() => "cell"))

  await tab.click("1")
  assert.deepEqual(await cursors_over([knob, cup_at(200)]), ["grab", "auto"])
})
