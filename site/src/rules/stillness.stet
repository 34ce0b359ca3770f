// Tells from a file's first bytes that it isn't animated. A browser goes by those too, and not by
// the file's name.

const jpeg_start: [u8] = [0xff, 0xd8, 0xff]
const png_start: [u8] = [0x89, 'P', 'N', 'G', '\r', '\n', 0x1a, '\n']

// It's false if these bytes don't settle it, as a GIF's never do.
pub fn is_surely_still(head: [u8]) -> Bool {
  if head.strip_prefix(png_start) is some(chunks) { return is_still_png(chunks) }
  head.starts_with(jpeg_start) or is_still_webp(head)
}

// Each chunk has its length, its kind, its data and a checksum. An animation is announced before
// the first chunk of pixels.
fn is_still_png(chunks: [u8]) -> Bool {
  var at = 0
  while at <= chunks.size - 8 {
    kind = chunks[at + 4..at + 8]
    if kind == "acTL" { return false }
    if kind == "IDAT" { return true }
    at += 12 + Int(chunks.be32(at) else panic("a chunk has a length"))
  }

  false
}

// Only the extended format can be animated, and it has a flag for that.
fn is_still_webp(head: [u8]) -> Bool {
  if head.size <= 20 or not head.starts_with("RIFF") { return false }
  kind = head[8..16]
  kind == "WEBPVP8 " or kind == "WEBPVP8L" or (kind == "WEBPVP8X" and (head[20] & 2) == 0)
}
