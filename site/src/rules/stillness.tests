import ../helpers/bitmaps { Color, png }
import ../helpers/scans { turned_photo }

fn webp(kind: Str, flags: u8) -> List<u8> { concat(["RIFF....WEBP{kind}....", [flags]]) }

// These are shown as they are, which is far quicker than making a picture of each.
test "an ordinary JPEG, PNG or WebP is known to be still" {
  expect is_surely_still(turned_photo)
  expect is_surely_still(png(8, 8, [Color { red: 0, green: 0, blue: 0 }]))
  expect is_surely_still(webp(each("VP8 ", "VP8L"), 0xff)) and is_surely_still(webp("VP8X", 0xfd))
}

test "no part of an animated file passes for a still one" {
  frames = concat([png_start, [0, 0, 0, 4], "tEXtIDAT....", [0, 0, 0, 0], "acTL........IDAT"])
  file = each(
    frames,
    webp("VP8X", 2),
    concat(["GIF89a", turned_photo]),
    concat(["....ftypavis", turned_photo]),
  )
  for size in 0..=file.size { expect not is_surely_still(file[..size]) }
}

test "a damaged PNG is still only if it has pixels" (chunks: List<u8>) {
  expect chunks.contains("IDAT") or not is_surely_still(concat([png_start, chunks]))
}
