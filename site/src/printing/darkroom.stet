// Has the browser open the customer's images, and makes a print file of them.
import browser
import worker
import ../images/device { most_canvas_pixels }
import ../rules/pages { PageNumber }
import ../rules/placing { Area, PixelCount, Pixels, frame_of, page_area, pixels_kept, side_area }
import ../rules/plan { Imprint, Ink, Plan }
import ./pdf

pub type Failure = unreadable(page: PageNumber) | out_of_memory

// An image that's ready for the PDF.
data Print { image: pdf.Image, rows: Blob }

// This opens the whole image, since a damaged one may still have its size. It's none if it won't.
pub fn measure(file: File) -> Pixels? {
  bitmap = await window.create_image_bitmap(file) catch _ { return none }
  on_exit(() => bitmap.close())
  Pixels { width: try PixelCount.of(bitmap.width), height: try PixelCount.of(bitmap.height) }
}

// `images` starts with page 1's. `report` is told how many sides are done.
pub fn make_file(plan: Plan, images: [File], name: Str, report: fn(Int)) -> File {
  var sides = List<List<Print>>()
  for side in plan.sides {
    var prints = List<Print>()
    for column, slot in side {
      imprint = slot else continue
      prints.push(await develop(images[imprint.page - 1], imprint, page_area(plan), column))
    }

    sides.push(prints)
    report(sides.size)
  }

  pieces = pdf.pieces(side_area(plan), sides.map(prints => prints.map(print => print.image)))
  parts = pieces.map(piece => match piece {
    :text(text) => Blob([text])
    :rows(page, image) => sides[page][image].rows
  })

  // A browser that has no room for a file says so only when it's read.
  file = File(parts, name, type: "application/pdf")
  _ = await file.slice(-1).text() catch _ { fail Failure.out_of_memory }
  file
}

fn develop(file: File, imprint: Imprint, page: Area, column: Int) -> Print {
  // The file may have been moved or edited since it was measured.
  bitmap = await window.create_image_bitmap(file) catch _ { fail Failure.unreadable(imprint.page) }
  on_exit(() => bitmap.close())
  whole = Pixels { width: bitmap.width, height: bitmap.height }
  pixels = pixels_kept(whole, page)
  rows = await deflated_rows(bitmap, pixels, imprint.ink) catch _ { fail Failure.out_of_memory }
  frame = frame_of(whole, page, column, imprint.touches_fold)
  size = rows.size.to_int() else panic("a blob's size is a whole number")
  Print { image: pdf.Image { frame, pixels, ink: imprint.ink, size }, rows }
}

// A large image is drawn a band at a time, since it won't fit on one canvas.
fn deflated_rows(bitmap: ImageBitmap, pixels: Pixels, ink: Ink) -> Blob {
  Pixels { width, height } = pixels
  band_height = min(height, most_canvas_pixels.ceil_div(width))
  pen = OffscreenCanvas(width, band_height).get_context("2d", will_read_frequently: true)
    else fail Failure.out_of_memory
  pen.fill_style = "white"
  pen.image_smoothing_quality = :high

  var bands = List<Blob>()
  for top in 0..height by band_height {
    pen.fill_rect(0, 0, width, band_height)
    pen.draw_image(bitmap, 0, -top, width, height)
    canvas = pen.get_image_data(0, 0, width, min(band_height, height - top)).data.list()

    // A canvas that the browser has given up on is transparent, and would print as black.
    if canvas[3] != 255 { fail Failure.out_of_memory }

    // A worker can't be loaded once the device is offline.
    rows =
      await worker.run(() => pdf.rows_of(canvas, width, ink)) else pdf.rows_of(canvas, width, ink)
    bands.push(Blob([Uint8Array(rows)]))
  }

  await Response(Blob(bands).stream().pipe_through(CompressionStream(:deflate))).blob()
}
