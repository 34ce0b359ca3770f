#!/usr/bin/env node
// Saves the print file of 120 large images from the built site, in Chromium, and checks every pixel.
// It prints the time and the size that README.md gives.
//
//     stet build && test/largest_file.mjs [art | photos]
import assert from "node:assert/strict"
import fs from "node:fs"
import path from "node:path"
import zlib from "node:zlib"
import { choose_files, click, close, downloads, folder, open_tab, run, text, until } from "./helpers/chromium.mjs"
import { chunk } from "./helpers/images.mjs"

const [width, height, count] = [2150, 3035, 120]
const has_grain = process.argv[2] == "photos"

// Each pixel is a shade from 0 to 127. The art has panels, rings and a dot screen.
const shades = new Uint8Array(width * height).map((_, at) => {
  const [x, y] = [at % width, Math.floor(at / width)]
  if (has_grain) return 56 + 50 * Math.sin(x / 190) * Math.cos(y / 270) + 8 * Math.random()
  if (x % 1075 < 12 || y % 1012 < 12 || Math.hypot(x - 900, y - 1100) % 140 < 6) return 0
  return y > 2024 && (x % 6 - 2.5) ** 2 + (y % 6 - 2.5) ** 2 < 4 ? 0 : 127
})

const color_of = (page, shade) => [shade + page + 8, shade + page, shade + page + 4]

// The pages have the same shades, and each has its own palette.
function write_images() {
  const header = Buffer.from([0, 0, width >> 8, width, 0, 0, height >> 8, height, 8, 3, 0, 0, 0])
  const rows = Buffer.alloc((width + 1) * height)
  for (let y = 0; y < height; y++) rows.set(shades.subarray(y * width, (y + 1) * width), y * (width + 1) + 1)
  const data = chunk("IDAT", zlib.deflateSync(rows))
  return Array.from({ length: count }, (_, i) => {
    const palette = Buffer.from(Array.from({ length: 128 }, (_, shade) => color_of(i + 1, shade)).flat())
    const name = path.join(folder, `p${i + 1}.png`)
    fs.writeFileSync(name, Buffer.concat([
      Buffer.from("\x89PNG\r\n\x1a\n", "latin1"),
      chunk("IHDR", header), chunk("PLTE", palette), data, chunk("IEND", Buffer.alloc(0)),
    ]))
    return name
  })
}

const sides_done = async () => Number((await text()).match(/(\d+) of 62 sides done/)?.[1] ?? 0)

async function open_order() {
  await open_tab()
  await click("Try the sample")
  await until(async () => (await text()).includes("What are you making?"))
  await run(`{
    const order = JSON.parse(localStorage.order)
    order.documents[0].pages.all = Array.from({ length: ${count} }, (_, i) =>
      ({ number: i + 1, is_selected: true, is_color: i >= 118, blanks_before: i == 1 ? 1 : 0 }))
    localStorage.order = JSON.stringify(order)
    location.search = "?document=1&step=pages"
  }`)
  await until(async () => (await text()).includes("Printing 120 of 120"))
  await choose_files(write_images())
  await until(async () => (await text()).includes("p120.png"))
  await click("Order ¥")
}

// Returns the page whose image this is, once each of its pixels has been checked.
function page_in(deflated, channels) {
  const rows = zlib.inflateSync(deflated), size = 1 + width * channels
  assert.equal(rows.length, size * height)
  for (let start = 0; start < rows.length; start += size) {
    assert.equal(rows[start], 1)
    for (let at = start + 1 + channels; at < start + size; at++) rows[at] += rows[at - channels]
  }

  const ink = ([r, g, b]) => channels == 3 ? [r, g, b] : [Math.round((54 * r + 183 * g + 19 * b) / 256)]
  const matches = page => {
    const values = Uint8Array.from(Array.from({ length: 128 }, (_, shade) => ink(color_of(page, shade))).flat())
    for (let y = 0; y < height; y++) {
      for (let i = 0; i < width * channels; i++) {
        const shade = shades[y * width + Math.floor(i / channels)]
        if (rows[y * size + 1 + i] != values[shade * channels + i % channels]) return false
      }
    }
    return true
  }
  return Array.from({ length: count }, (_, i) => i + 1).filter(matches).join(" or ")
}

// Reads the sides from first to last. Each one's images come just before its drawing.
function sides_of(file) {
  const sides = []
  let pages = [], at = 0
  for (let start; (start = file.indexOf(">>\nstream\n", at)) > 0;) {
    const head = file.toString("latin1", at, start)
    at = start + 10 + Number(head.match(/\/Length (\d+)/)[1])
    const data = file.subarray(start + 10, at)
    if (head.includes("/Image")) {
      pages.push(page_in(data, head.includes("/DeviceGray") ? 1 : 3) + (head.includes("/DeviceRGB") ? "c" : ""))
      continue
    }

    const halves = ["_", "_"]
    for (const [, left, i] of `${data}`.matchAll(/(\S+) \S+ cm \/I(\d)/g)) halves[left < 515 ? 0 : 1] = pages[i]
    sides.push(halves.join(" "))
    pages = []
  }
  return sides
}

try {
  await open_order()
  await click("Save the print file")
  assert.match(await text(), /Color sides\s+1, 5\n/)
  await until(async () => await sides_done() >= 3)
  await click("Cancel")

  const began = Date.now(), counts = new Set()
  await click("Save the print file")
  await until(async () => (counts.add(await sides_done()), (await text()).includes("Print file saved")))
  const name = path.join(downloads, "Night Train Cats.pdf")
  await until(() => fs.existsSync(name))
  const seconds = (Date.now() - began) / 1000, file = fs.readFileSync(name)
  console.log(`${seconds.toFixed(0)} s, ${(file.length / 1e6).toFixed(1)} MB`)

  assert.deepEqual(fs.readdirSync(downloads), ["Night Train Cats.pdf"])
  assert(counts.size > 30, "the count of sides should rise")
  const book = [1, "_", ...Array.from({ length: 117 }, (_, i) => i + 2), "119c", "_", "_", "_", "120c"]
  const wanted = Array.from({ length: 62 }, (_, i) => i % 2 ? `${book[123 - i]} ${book[i]}` : `${book[i]} ${book[123 - i]}`)
  assert.deepEqual(wanted.slice(0, 5), ["1 120c", "_ _", "2 _", "_ 3", "4 119c"])
  assert.deepEqual(sides_of(file), wanted)

  // An image that goes from the disk after it has been checked stops the file.
  await click("Save the print file")
  await until(async () => await sides_done() >= 1)
  fs.rmSync(path.join(folder, "p20.png"))
  await until(async () => (await text()).includes("There's no image that opens for page 20."))
  assert.deepEqual(fs.readdirSync(downloads), ["Night Train Cats.pdf"])
} finally {
  await close()
}
