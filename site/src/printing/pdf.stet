// Writes a PDF that holds nothing but images. Their data is large, so it stays with the caller.
import ../rules/placing { Area, Frame, Pixels, microns_per_inch }
import ../rules/plan { Ink }

// `size` is how many bytes its rows take, once they're deflated.
pub data Image { frame: Frame, pixels: Pixels, ink: Ink, size: Size }

// The file is its pieces, end to end. `rows` stands for an image's data.
pub type Piece = text(Text) | rows(page: Int, image: Int)

// The table at the end of a PDF has ten digits for where each object starts.
type Offset = Int where 0 <= it <= 9_999_999_999

type Writer { pieces: List<Piece> = [], size: Int = 0, offsets: List<Offset> = [] }

pub fn pieces(area: Area, pages: [List<Image>]) -> List<Piece> {
  // Each page is two objects, and each image one. The list of pages comes after them all.
  parent = pages.sum(images => 2 + images.size) + 1
  var writer = Writer {}, kids = List<Text>()

  // The second line tells other programs that the file isn't text.
  writer.write("%PDF-1.4\n%âãÏÓ\n")
  for page, images in pages {
    var names = "", drawing = ""
    for i, image in images {
      names.add("/I{i} {writer.add_image(image, :rows(page, i))} ")
      drawing.add("q {matrix(image.frame, area)} cm /I{i} Do Q\n")
    }

    contents = writer.add("<< /Length {drawing.size} >>\nstream\n{drawing}\nendstream")
    box = "[0 0 {points(area.width)} {points(area.height)}]"
    kids.push(
      writer.add(
        "<< /Type /Page /Parent {parent} 0 R /MediaBox {box} /Resources << /XObject << {names}>> >> /Contents {contents} >>"
      )
    )
  }

  tree = writer.add("<< /Type /Pages /Count {kids.size} /Kids [{kids.join(" ")}] >>")
  root = writer.add("<< /Type /Catalog /Pages {tree} >>")
  writer.finish(root)
}

fn Writer.write(edit self, text: Str) {
  @pieces.push(:text(text))
  @size += text.size
}

// Starts the next object, and returns a reference to it.
fn Writer.begin(edit self) -> Text {
  @offsets.push(@size)
  @write("{@offsets.size} 0 obj\n")
  "{@offsets.size} 0 R"
}

fn Writer.add(edit self, body: Str) -> Text {
  reference = @begin()
  @write("{body}\nendobj\n")
  reference
}

fn Writer.add_image(edit self, image: Image, data: Piece) -> Text {
  reference = @begin()
  Pixels { width, height } = image.pixels
  @write("<< /Type /XObject /Subtype /Image /Width {width} /Height {height}")
  @write(" /ColorSpace /{image.ink.color_space} /BitsPerComponent 8 /Filter /FlateDecode")
  @write(" /DecodeParms << /Predictor 11 /Colors {image.ink.channels} /Columns {width} >>")
  @write(" /Length {image.size} >>\nstream\n")
  @pieces.push(data)
  @size += image.size
  @write("\nendstream\nendobj\n")
  reference
}

fn Writer.finish(take self, root: Str) -> List<Piece> {
  (start, count) = (@size, @offsets.size + 1)
  entries = @offsets.map(offset => "{offset.zero_pad(10)} 00000 n \n").join("")
  @write("xref\n0 {count}\n0000000000 65535 f \n{entries}")
  @write("trailer\n<< /Size {count} /Root {root} >>\nstartxref\n{start}\n%%EOF\n")
  @pieces
}

// A PDF measures up from the bottom of the page.
fn matrix(frame: Frame, area: Area) -> Text {
  bottom = area.height - frame.top - frame.height
  "{points(frame.width)} 0 0 {points(frame.height)} {points(frame.left)} {points(bottom)}"
}

fn points(microns: Int) -> Text { (F64(microns) * 72.0 / F64(microns_per_inch)).to_fixed(4) }

// Turns a canvas's opaque pixels, of four bytes each, into an image's rows. As in a PNG, a row
// starts with a 1, and then has each value less the one to its left, which deflates better.
pub fn rows_of(canvas: [u8], width: Int, ink: Ink) -> List<u8> {
  require width >= 1 and canvas.size % (4 * width) == 0

  (height, row_size) = (canvas.size / (4 * width), 1 + width * ink.channels)
  var rows = List.filled(height * row_size, u8(1))
  for y in 0..height {
    (from, to) = (4 * y * width, y * row_size + 1)
    match ink {
      :gray => {
        var left: u8 = 0
        for x in 0..width {
          at = from + 4 * x
          value = gray_of(canvas[at], canvas[at + 1], canvas[at + 2])
          rows[to + x] = value -% left
          left = value
        }
      }
      :color => for channel in 0..3 {
        var left: u8 = 0
        for x in 0..width {
          value = canvas[from + 4 * x + channel]
          rows[to + 3 * x + channel] = value -% left
          left = value
        }
      }
    }
  }

  rows
}

// The weights are those of the screen's grayscale filter, in 256ths.
fn gray_of(red: u8, green: u8, blue: u8) -> u8 {
  // White paper stays white, and art that's already gray is left as it is.
  claim if red == green and green == blue { result == red }

  u8((54 * Int(red) + 183 * Int(green) + 19 * Int(blue) + 128) >> 8)
}
