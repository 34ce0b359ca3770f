// Writes images for the scripts to choose, and opens their screenshots.
import zlib from "node:zlib"

export function chunk(kind, body) {
  const bytes = Buffer.concat([Buffer.alloc(4), Buffer.from(kind), body, Buffer.alloc(4)])
  bytes.writeUInt32BE(body.length)
  bytes.writeUInt32BE(zlib.crc32(bytes.subarray(4, -4)), bytes.length - 4)
  return bytes
}

export function deflated_rows(png) {
  const parts = []
  for (let at = 8, size; at < png.length; at += size + 12) {
    size = png.readUInt32BE(at)
    if (png.toString("latin1", at + 4, at + 8) == "IDAT") parts.push(png.subarray(at + 8, at + 8 + size))
  }
  return Buffer.concat(parts)
}

const bytes = (...parts) => Buffer.concat(parts.map(part => Buffer.from(part, "latin1")))
const little = (size, ...numbers) => numbers.flatMap(n => Array.from({ length: size }, (_, i) => n >> 8 * i & 255))
const big = (size, ...numbers) => numbers.flatMap(n => little(size, n).reverse())

// In each format, a frame is one color, as [red, green, blue]. The first lasts 20 ms, and the others
// half a second. An image that doesn't loop rests on its last.
const delay_of = frame => frame == 0 ? 20 : 500

export function gif({ width, height, frames, loops }) {
  // A code is one byte, so long as the table is cleared this often. So a block is 120 pixels.
  const block = count => bytes([count + 1, 128], Buffer.alloc(count))
  const blocks = [...Array(Math.floor(width * height / 120)).fill(block(120)), block(width * height % 120)]
  return bytes(
    "GIF89a", little(2, width, height), [0, 0, 0],
    loops ? "\x21\xff\x0bNETSCAPE2.0\x03\x01\0\0\0" : "",
    ...frames.map((color, i) => bytes(
      [0x21, 0xf9, 4, 0, ...little(2, delay_of(i) / 10), 0, 0],
      ",", little(2, 0, 0, width, height), [0x80, ...color, 0, 0, 0, 7], Buffer.concat(blocks), [1, 129, 0],
    )),
    ";",
  )
}

// A `poster` is a color for programs that can't play the frames, and `comment` is a length in bytes.
export function png({ width, height, frames, loops, poster, comment = 0 }) {
  const rows = color => zlib.deflateSync(Buffer.alloc((1 + 3 * width) * height, bytes([0], Buffer.alloc(3 * width, bytes(color)))))
  let sequence = 0
  const control = i => chunk("fcTL", bytes(big(4, sequence++, width, height, 0, 0), big(2, delay_of(i), 1000, 0)))
  return bytes(
    "\x89PNG\r\n\x1a\n", chunk("IHDR", bytes(big(4, width, height), [8, 2, 0, 0, 0])),
    chunk("tEXt", bytes("Comment\0IDAT", Buffer.alloc(comment, "."))),
    frames.length > 0 ? chunk("acTL", bytes(big(4, frames.length, loops ? 0 : 1))) : "",
    poster ? chunk("IDAT", rows(poster)) : "",
    ...frames.map((color, i) => bytes(
      control(i),
      i == 0 && !poster ? chunk("IDAT", rows(color)) : chunk("fdAT", bytes(big(4, sequence++), rows(color))),
    )),
    chunk("IEND", bytes()),
  )
}

export function webp({ width, height, frames, loops }) {
  const riff = (kind, ...parts) => bytes(kind, little(4, bytes(...parts).length), ...parts)

  // Each channel's code has one symbol, so the pixels take no bits at all.
  const lossless = ([red, green, blue]) => {
    const codes = [green, red, blue, 255, 0].flatMap(symbol => [[5, 3], [symbol, 8]])
    const fields = [[0x2f, 8], [width - 1, 14], [height - 1, 14], [0, 7], ...codes]
    const packed = fields.reduceRight((rest, [value, size]) => rest << BigInt(size) | BigInt(value), 0n)
    return riff("VP8L", Buffer.from(packed.toString(16).padStart(32, "0"), "hex").reverse())
  }

  return riff(
    "RIFF", "WEBP", riff("VP8X", [2, 0, 0, 0], little(3, width - 1, height - 1)),
    riff("ANIM", little(2, 0, 0, loops ? 0 : 1)),
    ...frames.map((color, i) => riff("ANMF", little(3, 0, 0, width - 1, height - 1, delay_of(i)), [2], lossless(color))),
  )
}
