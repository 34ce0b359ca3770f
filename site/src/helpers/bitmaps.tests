// Makes images for tests to choose, and reads the pixels of those in a print file.
import codec
import crc
import ./printouts { Print }

pub data Color { red: u8, green: u8, blue: u8, alpha: u8 = 255 }

// A PNG of two colors. Each row repeats one of `patterns` in turn, with a bit for each pixel.
pub fn png(width: Int, height: Int, colors: [Color], patterns: [u8] = [0]) -> List<u8> {
  var header = List<u8>(), rows = List<u8>()
  header.put_be32(u32(width))
  header.put_be32(u32(height))
  header.extend([1, 3, 0, 0, 0])
  for y in 0..height {
    rows.push(0)
    rows.grow_by(width.ceil_div(8), patterns[y % patterns.size])
  }

  signature: List<u8> = [137, 'P', 'N', 'G', 13, 10, 26, 10]
  concat([
    signature,
    chunk("IHDR", header),
    chunk("PLTE", colors.flat_map(color => [color.red, color.green, color.blue])),
    chunk("tRNS", colors.map(color => color.alpha)),
    chunk("IDAT", stored(rows)),
    chunk("IEND", []),
  ])
}

fn chunk(kind: Str, body: [u8]) -> List<u8> {
  var bytes = List<u8>()
  bytes.put_be32(u32(body.size))
  bytes.extend(kind)
  bytes.extend(body)
  bytes.put_be32(crc.crc32(0, bytes[4..]))
  bytes
}

// A zlib stream that isn't compressed.
fn stored(bytes: [u8]) -> List<u8> {
  var stream: List<u8> = [0x78, 1], low = 1, high = 0
  for at in 0..bytes.size by 65_535 {
    size = min(65_535, bytes.size - at)
    stream.push(if at + size == bytes.size { 1 } else { 0 })
    stream.put_le16(u16(size))
    stream.put_le16(~u16(size))
    stream.extend(bytes[at..at + size])
  }

  for byte in bytes {
    low = (low + byte) % 65_521
    high = (high + low) % 65_521
  }

  stream.put_be32(u32(high * 65_536 + low))
  stream
}

// A row's pixels, each with one value if it's gray and three if it's in color.
pub fn row_of(print: Print, y: Int) -> List<List<Int>> {
  size = 1 + print.width * print.channels
  var row = inflate(print.data, (y + 1) * size)[y * size..(y + 1) * size].list()
  if row.remove(0) != 1 { panic("a row has another predictor") }
  for at in print.channels..row.size { row[at] = row[at] +% row[at - print.channels] }

  row.chunks(print.channels).map(pixel => pixel.map(value => Int(value)))
}

type Bits { bytes: [u8], at: Int }

fn Bits.read(edit self, count: Int) -> Int {
  var value = 0
  for i in 0..count {
    value += ((Int(@bytes[@at / 8]) >> (@at % 8)) & 1) << i
    @at += 1
  }

  value
}

// A Huffman code, by how many symbols have each length, and the symbols from shortest to longest.
data Code { counts: List<Int>, symbols: List<Int> }

fn code_of(lengths: [Int]) -> Code {
  used = List.filled_by(lengths.size, i => i).filter(symbol => lengths[symbol] > 0)
  Code {
    counts: List.filled_by(15, i => lengths.count(length => length == i + 1)),
    symbols: used.sorted_by(symbol => lengths[symbol]),
  }
}

fn Bits.symbol(edit self, code: Code) -> Int {
  var rank = 0, passed = 0
  for count in code.counts {
    rank = 2 * rank + @read(1)
    if rank < count { return code.symbols[passed + rank] }
    rank -= count
    passed += count
  }

  panic("no symbol has that code")
}

// The codes for a block's bytes and lengths, and for its distances.
fn Bits.codes(edit self, is_fixed: Bool) -> (Code, Code) {
  if is_fixed {
    fixed = List.filled(144, 8) + List.filled(112, 9) + List.filled(24, 7) + List.filled(8, 8)
    return (code_of(fixed), code_of(List.filled(30, 5)))
  }

  literals = @read(5) + 257
  total = literals + @read(5) + 1
  var first = List.filled(19, 0), lengths = List<Int>()
  order = [16, 17, 18, 0, 8, 7, 9, 6, 10, 5, 11, 4, 12, 3, 13, 2, 14, 1, 15]
  sent = @read(4) + 4
  for symbol in order[..sent] { first[symbol] = @read(3) }
  code = code_of(first)
  while lengths.size < total {
    match @symbol(code) {
      16 => lengths.grow_by(3 + @read(2), lengths[lengths.size - 1])
      17 => lengths.grow_by(3 + @read(3), 0)
      18 => lengths.grow_by(11 + @read(7), 0)
      length => lengths.push(length)
    }
  }

  (code_of(lengths[..literals]), code_of(lengths[literals..]))
}

// A length or a distance, less the least that it can be. Each `step` symbols have one more bit.
fn Bits.amount(edit self, symbol: Int, step: Int) -> Int {
  if symbol < 2 * step { return symbol }
  extra = symbol / step - 1
  ((step + symbol % step) << extra) + @read(extra)
}

// At least the first `wanted` bytes of a zlib stream (RFC 1950 and 1951).
fn inflate(stream: [u8], wanted: Int) -> List<u8> {
  var bits = Bits { bytes: stream[2..], at: 0 }, out = List<u8>()
  while out.size < wanted {
    kind = bits.read(3) >> 1
    if kind == 0 {
      bits.at = 8 * bits.at.ceil_div(8)
      size = bits.read(32) & 0xffff
      for _ in 0..size { out.push(u8(bits.read(8))) }
      continue
    }

    (literals, distances) = bits.codes(kind == 1)
    while out.size < wanted {
      symbol = bits.symbol(literals)
      if symbol == 256 { break }
      if symbol < 256 {
        out.push(u8(symbol))
        continue
      }

      length = if symbol == 285 { 258 } else { 3 + bits.amount(symbol - 257, 4) }
      far = bits.symbol(distances)
      distance = 1 + bits.amount(far, 2)
      for _ in 0..length { out.push(out[out.size - distance]) }
    }
  }

  out
}

// The deflated streams were made by zlib itself.
test "each kind of block is inflated" {
  expect inflate(stored("tea"), 3) == "tea".bytes
  expect inflate(codec.from_hex("789c2b494d542881600017d803ef") else [], 11) == "tea tea tea".bytes
  dynamic =
    "eNrtzMENwEAIA0FjCw7Tf8EhUjrI9/Y9WgBB5TFUZo2ahy1ndHJOKjDuzYNYN8yO9Mem6BK8joG3O/s3ewDuxAeE"
  expect inflate(codec.from_base64(dynamic) else [], 400)
    == List.filled_by(400, i => u8(i * i / 7 % 11))
}
