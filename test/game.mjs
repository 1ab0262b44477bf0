// The page in a tab whose clock a script moves, with the steps that the scripts share.

// This runs in the tab. Frames come only when they're asked for, so a round can be played twice.
function prepare() {
  const pause = () => new Promise(resolve => setTimeout(resolve))
  window.until = async condition => { while (!condition()) await pause() }

  let now = 0, last_id = 0
  const callbacks = new Map()
  window.requestAnimationFrame = callback => { callbacks.set(++last_id, callback); return last_id }
  window.cancelAnimationFrame = id => callbacks.delete(id)
  window.run_frames = async (count, ms) => {
    for (let i = 0; i < count; i++) {
      now += ms
      for (const [id, callback] of [...callbacks]) if (callbacks.delete(id)) callback(now)
      await pause()
    }
  }

  // Every canvas that the page draws on, whether it's shown or not.
  window.pens = new Set()
  const get_context = HTMLCanvasElement.prototype.getContext
  HTMLCanvasElement.prototype.getContext = function (...options) {
    const pen = get_context.apply(this, options)
    pens.add(pen)
    return pen
  }

  const make_address = URL.createObjectURL
  URL.createObjectURL = file => make_address(window.saved = file)

  window.click = async label => {
    const find = () => [...document.querySelectorAll("button")].find(
      button => (button.ariaLabel ?? button.textContent).startsWith(label),
    )

    await until(find)
    find().click()
    await pause()
    await run_frames(2, 0)
  }

  // Reading a canvas's own pixels would take it off the GPU.
  window.pixels_of = async picture => {
    const { width, height } = picture
    const pen = new OffscreenCanvas(width, height).getContext("2d", { willReadFrequently: true })
    pen.drawImage(await createImageBitmap(picture), 0, 0)
    return { width, base64: new Uint8Array(pen.getImageData(0, 0, width, height).data).toBase64() }
  }
}

export async function open_game(browser) {
  const tab = await browser.open_tab(prepare)
  return {
    ...tab,
    click: label => tab.run(it => click(it), label),
    wait: seconds => tab.run(count => run_frames(count, 250), seconds * 4),
    news: () => tab.run(() => document.querySelector("#news").textContent),
  }
}
