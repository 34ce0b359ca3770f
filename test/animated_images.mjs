#!/usr/bin/env node
// Compares what the built site shows of an image, in Chromium's screenshots, with its print file.
// A page test can't see an image's pixels.
//
//     stet build && test/animated_images.mjs
import assert from "node:assert/strict"
import fs from "node:fs"
import path from "node:path"
import { setTimeout as sleep } from "node:timers/promises"
import zlib from "node:zlib"
import { choose_files, click, close, downloads, folder, open_tab, origin, run, send, text, until } from "./helpers/chromium.mjs"
import { deflated_rows, gif, png, webp } from "./helpers/images.mjs"

const [white, red] = [[255, 255, 255], [255, 0, 0]]
const size = { width: 1100, height: 1550 }

// Orders a color page of one-sided B5 for each of these, and stays at the Pages step.
async function order(images) {
  const all = images.map((_, i) => ({ number: i + 1, is_color: true }))
  const documents = [{ id: 1, pages: { all }, paper: "b5", folding: "one_sided" }]
  await run(`localStorage.order = ${JSON.stringify(JSON.stringify({ documents, next_id: 2 }))}`)
  await send("Page.navigate", { url: `${origin}/?document=1&step=pages` })
  await choose(images)
}

async function choose(images) {
  await until(async () => (await text()).includes("Use my images"))
  await choose_files(images.map(({ ending, file }, i) => {
    const name = path.join(folder, `p${i + 1}.${ending}`)
    fs.writeFileSync(name, file)
    return name
  }))
  await until(async () => (await text()).includes("Remove my images"))
}

// The number and the color of each page that's on the screen, once its image has had time to play.
async function pages_shown(time = 300) {
  const faces = `[...document.querySelectorAll(".face:not(.blank, .leaf > :not(.showing) *)")]`
  await run("new Promise(drawn => requestAnimationFrame(() => requestAnimationFrame(drawn)))")
  await until(async () => (await run(`${faces}.every(face => face.querySelector("img")?.naturalWidth)`)).value)
  await run(`Promise.all(${faces}.map(face => face.querySelector("img").decode()))`)
  await sleep(time)
  const shown = [], count = (await run(`${faces}.length`)).value
  for (let i = 0; i < count; i++) {
    const [page, x, y] = JSON.parse((await run(`{
      const face = ${faces}[${i}]
      face.scrollIntoView({ block: "center" })
      const box = face.getBoundingClientRect()
      JSON.stringify([Number(face.innerText), scrollX + box.x + box.width / 2, scrollY + box.y + box.height / 2].map(Math.round))
    }`)).value)
    const { data } = await send("Page.captureScreenshot", { clip: { x, y, width: 1, height: 1, scale: 1 } })
    shown.push([page, first_pixel(deflated_rows(Buffer.from(data, "base64")))])
  }
  return shown
}

// In a PNG and in a print file, the deflated rows each begin with a byte for their filter.
const first_pixel = deflated => [...zlib.inflateSync(deflated).subarray(1, 4)]

// The color of each page in the print file.
async function pages_printed() {
  await click("Save the print file")
  const name = path.join(downloads, "Untitled.pdf")
  await until(() => fs.existsSync(name))
  const file = fs.readFileSync(name)
  fs.rmSync(name)
  const images = [...file.toString("latin1").matchAll(/\/Subtype \/Image[^]*?stream\n/g)]
  return images.map(found => first_pixel(file.subarray(found.index + found[0].length)))
}

async function check_first_frame(write, frames) {
  await order([{ ending: write.name, file: write({ ...size, frames }) }])
  for (const screen of ["Pages", "Review", "Order ¥50"]) {
    await click(screen)
    assert.deepEqual(await pages_shown(), [[1, frames[0]]], `${screen} should show a ${write.name}'s first frame`)
  }
  assert.deepEqual(await pages_printed(), [frames[0]])
  assert.deepEqual(await pages_shown(), [[1, frames[0]]])
}

let seed = 1
const below = count => (seed = seed * 48271 % 2147483647) % count
const one_of = (...choices) => choices[below(choices.length)]
const any_color = () => [below(256), below(256), below(256)]

// A browser goes by what's in a file, so its ending needn't be the right one.
function any_image(write, options) {
  const frames = Array.from({ length: one_of(2, 3) }, any_color)
  const shape = one_of(size, { width: 2150, height: 1520 })
  const file = write({ ...shape, frames, loops: one_of(true, false), ...options })
  return { ending: one_of("gif", "png", "webp", "jpg"), file }
}

async function check_every_screen(images) {
  await order(images)
  await click("Order ¥")
  const printed = (await pages_printed()).map((color, i) => [i + 1, color])
  assert.equal(printed.length, images.length)
  assert.deepEqual(await pages_shown(), printed.slice(0, 1), "the order should show the print file's cover")
  await click("Change")
  for (const step of ["Pages", "Color", "Pictures", "Blanks", "Sheets"]) {
    await click(step)
    assert.deepEqual(await pages_shown(), printed, `${step} should show the print file's pictures`)
  }

  await click("Review")
  for (const page of printed) {
    assert.deepEqual(await pages_shown(), [page], "Review should show the print file's pictures")
    await run(`document.querySelector("[aria-label='Turn the page']").click()`)
  }
}

// The GIFs are still being opened when the others take their place.
async function check_replacing() {
  const slow = gif({ width: 4000, height: 4000, frames: [white] })
  await order(Array(4).fill({ ending: "gif", file: slow }))
  await click("Remove my images")
  await choose(Array(4).fill({ ending: "png", file: png({ ...size, frames: [], poster: red }) }))
  assert.deepEqual(await pages_shown(2000), [1, 2, 3, 4].map(page => [page, red]))
}

try {
  await open_tab()
  await send("Emulation.setDeviceMetricsOverride", { width: 1280, height: 1200, deviceScaleFactor: 1, mobile: false })
  await send("Emulation.setEmulatedMedia", { features: [{ name: "prefers-reduced-motion", value: "reduce" }] })
  await until(async () => (await text()).includes("Try the sample"))
  await check_every_screen([
    ...[gif, png, webp, gif, png, webp].map(write => any_image(write)),
    any_image(png, { poster: any_color() }),
    any_image(png, { comment: 200_000 }),
    any_image(png, { poster: any_color(), frames: [] }),
    any_image(gif, { frames: [any_color()] }),
  ])

  for (const write of [gif, png, webp]) {
    await check_first_frame(write, [white, red])
    await check_first_frame(write, [red, white])
  }

  await check_replacing()
} finally {
  await close()
}
