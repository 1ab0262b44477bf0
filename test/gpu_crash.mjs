#!/usr/bin/env node
// Every picture comes back after the GPU's process restarts, as it does when a driver is reset.
import { gpu_flags, with_chromium } from "./chromium.mjs"
import { expect_same, play } from "./pictures.mjs"

// The page goes on getting frames while its graphics are gone.
async function crash_gpu(browser, tab) {
  await tab.run(() => {
    window.is_back = false
    document.querySelector("#room").oncontextrestored = () => { is_back = true }
  })

  await browser.send("Browser.crashGpuProcess")
  await tab.run(async () => {
    while (!is_back || [...pens].some(pen => pen.isContextLost())) await run_frames(1, 0)
  })
}

await with_chromium(gpu_flags, async browser => {
  const wanted = await play(browser)
  expect_same(await play(browser, tab => crash_gpu(browser, tab)), wanted, "the GPU crashes")
})
