import codec
import test_tabs { BrowserTab, becomes_true, css }
import ../visits { go_to, open_new }

with test_tabs

const red_pixel =
  "iVBORw0KGgoAAAANSUhEUgAAAAEAAAABCAIAAACQd1PeAAAADElEQVR4nGP4z8AAAAMBAQDJ/pLvAAAAAElFTkSuQmCC"

fn add_image(tab: BrowserTab, name: Str) {
  tab.add_file(name, "image/png", codec.from_base64(red_pixel) else panic("it's base64"))
}

test "images become the pages in the order of their names, and can be removed" {
  tab = open_new(8)
  for name in ["p10.png", "p2.png", "p1.png"] { add_image(tab, name) }
  tab.add_file("notes.txt", "text/plain", "hello".bytes)
  tab.drop_files(css(".images"), ["p10.png", "notes.txt", "p2.png", "p1.png"])
  expect tab.value("Pages in the file") == "3"
  go_to(tab, "Color")
  shown = [1, 2, 3].map(n => tab.attribute(css(".tile:nth-child({n}) img"), "title") else "")
  expect shown == ["p1.png", "p2.png", "p10.png"]
  go_to(tab, "Pages")
  tab.click("Remove my images")
  expect tab.count(css(".tile img")) == 0 and tab.count(css(".tile")) == 3
}

test "a file that isn't an image changes nothing" {
  tab = open_new(8)
  tab.add_file("zine.pdf", "application/pdf", "%PDF".bytes)
  tab.drop_files(css(".images"), ["zine.pdf"])
  expect tab.screen().contains("Choose from 1 to 120 images, one for each page")
  expect tab.value("Pages in the file") == "8"
}

test "an image is gray until its page is in color, and one that's damaged is named" {
  tab = open_new(8)
  add_image(tab, "1.png")
  tab.add_file("2.png", "image/png", "damaged".bytes)
  tab.drop_files(css(".images"), ["1.png", "2.png"])
  go_to(tab, "Color")
  expect becomes_true(5s, () => tab.is_visible("Can't show 2.png"))
  expect tab.count(css(".tile .mono img")) == 1
  tab.click("Page 1 in color")
  expect tab.count(css(".tile .mono img")) == 0 and tab.count(css(".tile img")) == 1
}

test "a damaged image shows once it's been mended and dropped again" {
  tab = open_new(8)
  tab.add_file("1.png", "image/png", "damaged".bytes)
  tab.drop_files(css(".images"), ["1.png"])
  expect becomes_true(5s, () => tab.is_visible("Can't show 1.png"))
  add_image(tab, "1.png")
  tab.drop_files(css(".images"), ["1.png"])
  expect becomes_true(5s, () => tab.is_visible(css(".tile img")))
  expect not tab.is_visible("Can't show 1.png")
}

test "each page shows its latest image, whatever was dropped before" {
  tab = open_new(8)
  first_name = each("a.png", "b.png")
  for (name, is_sound) in [(first_name, each(true, false)), ("b.png", each(true, false))] {
    if is_sound { add_image(tab, name) } else { tab.add_file(name, "image/png", "damaged".bytes) }
    tab.drop_files(css(".images"), [name])
    complaints: List<Text> = if is_sound { [] } else { ["Can't show {name}"] }
    expect becomes_true(5s, () => {
      tab.texts(css(".tile .title")) == complaints and tab.is_visible(css(".tile img")) == is_sound
    })
  }
}

test "a file that's passed over is named, and each page says which image it has" {
  tab = open_new(3)
  for name in ["p1.png", "p3.png"] { add_image(tab, name) }
  tab.add_file("p2.tif", "image/tiff", "II*".bytes)
  tab.drop_files(css(".images"), ["p1.png", "p2.tif", "p3.png"])
  expect tab.screen().contains("Left out 1 file that isn't PNG, JPEG, WebP or GIF: p2.tif.")
  expect tab.texts(css(".tile .file-name")) == ["p1.png", "p3.png"]
}

test "every file that's dropped is named on a page, or else in the warning" {
  tab = open_new(8)
  var usable: List<Text> = ["0.png"], others = List<Text>()
  add_image(tab, "0.png")
  for i, kind in ["image/heic", "image/jpeg", "application/pdf", "image/webp", "", "image/gif"] {
    name = "page {i}"
    tab.add_file(name, kind, codec.from_base64(red_pixel) else panic("it's base64"))
    if i % 2 == 1 { usable.push(name) } else { others.push(name) }
  }

  tab.drop_files(css(".images"), others + usable)
  expect tab.texts(css(".tile .file-name")) == usable
  expect tab.screen().contains("GIF: {others.join(", ")}.")
}
