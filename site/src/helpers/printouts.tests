// Reads a print file back as a machine would, by its table of objects, and panics if that's wrong.

// Lengths are in millimeters. An image's edges are its left, right, top and bottom.
pub data Print { edges: List<F64>, width: Int, height: Int, channels: Int, data: List<u8> }
pub data Printout { width: F64, height: F64, prints: List<Print> }

pub fn Print.reach(self) -> Text { @edges.map(edge => edge.to_fixed(1)).join(" ") }

pub fn Printout.size(self) -> Text { "{@width.to_fixed(3)} × {@height.to_fixed(3)}" }

pub fn read_pdf(file: [u8]) -> List<Printout> {
  if not (file.starts_with("%PDF-1.") and file.ends_with("%%EOF\n")) {
    panic("it's not a whole PDF")
  }

  table = file[whole(file[file.size - 30..], "startxref")..]
  tree = object(file, table, whole(object(file, table, whole(table, "/Root")), "/Pages"))
  kids = words_of(after(tree, "/Kids [").cut(']').0)
  if kids.size != 3 * whole(tree, "/Count") { panic("the pages are miscounted") }

  List.filled_by(kids.size / 3, i => {
    page = object(file, table, int(kids[3 * i]))
    if object(file, table, whole(page, "/Parent")) != tree { panic("a page has the wrong parent") }
    box = words_of(after(page, "/MediaBox [0 0").cut(']').0).map(word => mm(word))
    lines = stream(object(file, table, whole(page, "/Contents"))).utf8_lossy().lines()
    prints = lines.map(line => {
      ["q", width, "0", "0", height, x, y, "cm", name, "Do", "Q"] =
        line.words().list() else panic("it draws {line}")
      (left, top) = (mm(x), box[1] - mm(y) - mm(height))
      print_of(object(file, table, whole(page, name)), [
        left,
        left + mm(width),
        top,
        top + mm(height),
      ])
    })

    Printout { width: box[0], height: box[1], prints }
  })
}

fn print_of(image: [u8], edges: [F64]) -> Print {
  (width, channels) = (whole(image, "/Width"), whole(image, "/Colors"))
  space = if channels == 1 { "/DeviceGray" } else { "/DeviceRGB" }
  if word_after(image, "/ColorSpace") != space or whole(image, "/Columns") != width {
    panic("an image is described in two ways")
  }

  Print { edges, width, height: whole(image, "/Height"), channels, data: stream(image) }
}

// An object, and all that follows it.
fn object(file: [u8], table: [u8], number: Int) -> [u8] {
  from file

  entry = after(after(after(table, "xref"), "0 "), "\n")[20 * number..][..10]
  file[int(entry.utf8_lossy())..].strip_prefix("{number} 0 obj\n")
    else panic("object {number} is misplaced")
}

fn stream(body: [u8]) -> List<u8> {
  (data, size) = (after(body, "stream\n"), whole(body, "/Length"))
  if not data[size..].starts_with("\nendstream\nendobj") { panic("a stream's length is wrong") }
  data[..size]
}

fn after(bytes: [u8], key: Str) -> [u8] {
  from bytes

  bytes.cut_bytes(key).1 else panic("there's no {key}")
}

fn words_of(bytes: [u8]) -> List<Text> { bytes.utf8_lossy().words().list().map(word => Text(word)) }

fn word_after(bytes: [u8], key: Str) -> Text { words_of(after(bytes, key).first_items(20))[0] }

fn whole(bytes: [u8], key: Str) -> Int { int(word_after(bytes, key)) }

fn int(word: Str) -> Int { word.to_int() else panic("{word} isn't a whole number") }

fn mm(points: Str) -> F64 {
  (points.to_float() else panic("{points} isn't a length")) * 25.4 / 72.0
}
