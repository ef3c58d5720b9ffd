#!/usr/bin/env node
// Plays the same visit with and without harm to its canvases, and compares every pixel.
import { deepEqual, equal } from "node:assert/strict"
import { setTimeout as sleep } from "node:timers/promises"
import { isDeepStrictEqual } from "node:util"
import { with_chromium } from "./chromium.mjs"

// This runs in the page, before its own code.
function prepare_page() {
  // The tail's seed is 0, and frames come only when they're asked for, a tenth of a second apart.
  crypto.getRandomValues = numbers => numbers.fill(4_000_000_000)
  const waiting = new Map()
  let now = 0
  let requests = 0
  window.requestAnimationFrame = callback => (waiting.set(++requests, callback), requests)
  window.cancelAnimationFrame = request => waiting.delete(request)
  window.run_frames = async count => {
    for (let frame = 0; frame < count; frame++) {
      now += 100
      const due = [...waiting.values()]
      waiting.clear()
      for (const callback of due) callback(now)
      await new Promise(resolve => setTimeout(resolve))
    }
  }

  const contexts = (window.contexts = new Set())
  const get_context = HTMLCanvasElement.prototype.getContext
  HTMLCanvasElement.prototype.getContext = function (...options) {
    const context = get_context.apply(this, options)
    contexts.add(context)
    return context
  }

  // The browser may take any of the canvases away, and give each back at its own time.
  window.wipe = is_chosen => {
    for (const context of [...contexts].filter(each => is_chosen(each.canvas))) {
      context.canvas.dispatchEvent(new Event("contextlost"))
      context.reset()
      context.canvas.dispatchEvent(new Event("contextrestored"))
    }
  }

  window.scribble = () => {
    const context = document.querySelector("canvas").getContext("2d")
    context.fillStyle = "magenta"
    context.fillRect(0, 0, context.canvas.width, context.canvas.height)
  }

  // Reading the canvas itself would make Chromium take it off the GPU.
  window.look = async () => {
    const canvas = document.querySelector("canvas")
    const copy = new OffscreenCanvas(canvas.width, canvas.height)
      .getContext("2d", { willReadFrequently: true })
    copy.drawImage(canvas, 0, 0)
    const pixels = copy.getImageData(0, 0, canvas.width, canvas.height).data
    const digest = new BigUint64Array(await crypto.subtle.digest("SHA-256", pixels))
    const words = [...document.querySelectorAll("#hold, .discomfort b, #total")]
    return { picture: digest[0].toString(16), words: words.map(each => each.textContent) }
  }
}

await with_chromium(async (address, send) => {
  async function run(expression) {
    const options = { expression, awaitPromise: true, returnByValue: true }
    const { result, exceptionDetails } = await send("Runtime.evaluate", options)
    if (exceptionDetails) throw Error(exceptionDetails.exception.description)
    return result.value
  }

  const until = async condition => { while (!(await run(condition))) await sleep(50) }
  const frames = count => run(`run_frames(${count})`)
  const space = type => send("Input.dispatchKeyEvent", { type, key: " ", code: "Space" })
  const resize = (width, height) =>
    send("Emulation.setDeviceMetricsOverride", { width, height, deviceScaleFactor: 1, mobile: false })

  async function open_game() {
    await resize(1280, 720)
    await send("Page.navigate", { url: address })
    await until(`window.contexts?.size > 0`)
    await frames(2)
  }

  async function reset_graphics() {
    await run(`{
      window.is_back = false
      document.querySelector("canvas").oncontextrestored = () => { is_back = true }
    }`)
    await send("Browser.crashGpuProcess")
    await until(`is_back && [...contexts].every(context => !context.isContextLost())`)
  }

  async function hold_for_four_seconds(harm) {
    await open_game()
    await harm()
    await space("keyDown")
    await frames(40)
    return run("look()")
  }

  // The room is gloomy, and is seen at rest, in a hold, at a new size, in a shake and paused.
  async function tour(harm) {
    await open_game()
    await run(`document.querySelector("[role=tab]:last-of-type").click()`)
    const sights = []
    for (const step of [
      () => frames(1),
      () => space("keyDown"),
      () => resize(361, 700),
      async () => { while ((await run("look()")).words[2] === "£0") await frames(1) },
      () => {},
      () => run(`dispatchEvent(new Event("blur"))`),
    ]) {
      await step()
      await harm()
      await frames(1)
      sights.push(await run("look()"))
    }

    return sights
  }

  await send("Page.enable")
  await send("Page.addScriptToEvaluateOnNewDocument", { source: `(${prepare_page})()` })

  const unharmed = await hold_for_four_seconds(() => {})
  deepEqual(unharmed.words, ["Let go to flinch", "71%", "£0"])
  deepEqual(await hold_for_four_seconds(reset_graphics), unharmed)

  const harms = {
    "a reset of the graphics": reset_graphics,
    "the loss of the canvas on the page": () => run("wipe(canvas => canvas.isConnected)"),
    "the loss of every other canvas": () => run("wipe(canvas => !canvas.isConnected)"),
    "a different frame before": () => run("scribble()"),
  }
  const expected = await tour(() => {})
  equal(expected.at(-1).words[0], "Paused. Hold to go on")
  const spoiled = []
  for (const [name, harm] of Object.entries(harms)) {
    for (const [step, sight] of (await tour(harm)).entries()) {
      if (!isDeepStrictEqual(sight, expected[step])) spoiled.push(`${name}, at step ${step + 1}`)
    }
  }

  deepEqual(spoiled, [])
})
