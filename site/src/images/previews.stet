// What the screen shows of an image. An <img> would play an animated one, but the print file has
// just the picture that `create_image_bitmap` gives.
import browser
import ../rules/stillness { is_surely_still }
import ./device { most_canvas_pixels }

const head_size = 65_536

pub type Preview = coming | still(File) | unreadable

pub fn preview_of(file: File) -> Preview {
  head = await Files.read_bytes(Files.slice(file, 0, head_size)) else return :unreadable
  if is_surely_still(head) { return :still(file) }

  bitmap = await window.create_image_bitmap(file) catch _ { return :unreadable }
  on_exit(() => bitmap.close())
  (width, height) = (F64(bitmap.width), F64(bitmap.height))

  // One canvas has pixels enough for a screen.
  scale = min(1.0, (F64(most_canvas_pixels) / (width * height)).sqrt())
  canvas = OffscreenCanvas((width * scale).ceil(), (height * scale).ceil())
  pen = canvas.get_context("2d", will_read_frequently: true) else return :unreadable
  pen.image_smoothing_quality = :high
  pen.draw_image(bitmap, 0, 0, canvas.width, canvas.height)
  png = await canvas.convert_to_blob() catch _ { return :unreadable }
  :still(File([png], "still.png", type: png.type))
}
