import ../helpers/printouts { read_pdf }

const b4 = Area { width: 364_000, height: 257_000 }

// Each page has an image for each of its lists of bytes.
fn file_of(pages: [List<List<u8>>]) -> List<u8> {
  frame = Frame { left: 10_000, top: 5_000, width: 172_000, height: 100_000 }
  pixels = Pixels { width: 43, height: 25 }
  images = pages.map(page => page.map(data => Image { frame, pixels, ink: :gray, size: data.size }))
  var file = List<u8>()
  for piece in pieces(b4, images) {
    match piece {
      :text(text) => file.extend(text)
      :rows(page, image) => file.extend(pages[page][image])
    }
  }

  file
}

test "a page has its size, and an image its place from the top left" {
  pages = read_pdf(file_of([[[7, 8]], []]))
  expect pages.map(page => page.size()) == ["364.000 × 257.000", "364.000 × 257.000"]
  expect pages[0].prints.map(print => (print.reach(), print.width, print.height, print.channels))
    == [("10.0 182.0 5.0 105.0", 43, 25, 1)]
  expect pages[1].prints == []
}

test "every page reads back with its own images' data" (pages: List<List<List<u8>>>) {
  expect read_pdf(file_of(pages)).map(page => page.prints.map(print => print.data)) == pages
}

test "a row starts afresh, and has each value less the one to its left" {
  canvas: List<u8> = [255, 0, 0, 255, 0, 255, 0, 255, 0, 0, 255, 255, 255, 255, 255, 255]
  expect rows_of(canvas, 2, :color) == [1, 255, 0, 0, 1, 255, 0, 1, 0, 0, 255, 255, 255, 0]
  expect rows_of(canvas, 2, :gray) == [1, 54, 182 - 54, 1, 19, 255 - 19]
}
