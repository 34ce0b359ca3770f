import random
import test_tabs { BrowserTab, becomes_true, css, open_tab }
import ../helpers/downloads { last_file, save, sides_of }
import ../helpers/examples { booklet }
import ../helpers/scans { Upload, drop_files, image_names, named, numbered, scan, strips }
import ../helpers/visits { as_saved, go_to, open_new, open_sample, open_stored, saved_by }

with test_tabs

fn damaged(name: Str) -> Upload { Upload { name, bytes: "damaged".bytes } }

fn drop_cover_on_sample() -> BrowserTab {
  tab = open_sample()
  go_to(tab, "Pages")
  drop_files(tab, named(["cover.png"]))
  tab
}

fn length_and_total(tab: BrowserTab) -> List<Text> {
  [tab.value("Pages in the file")] + tab.texts(css(".basket"))
}

test "a cover by itself leaves the rest of the zine, if its length is kept" {
  tab = drop_cover_on_sample()
  expect length_and_total(tab) == ["10", "Order ¥1,300"]
  expect tab.has_text(css("dialog"), "You chose 1 image, and the file has 10 pages.")
  if each(true, false) { tab.click("Keep 10 pages") } else { tab.press("escape") }
  expect length_and_total(tab) == ["10", "Order ¥1,300"]
  expect tab.texts(css(".tile:first-child .file-name")) == ["cover.png"]
  expect tab.count(css(".tile svg.art")) == 9
  tab.reload()
  expect length_and_total(tab) == ["10", "Order ¥1,300"]
}

test "shortening the file to its images is one step to undo" {
  tab = drop_cover_on_sample()
  tab.click("Shorten to 1 page")
  expect length_and_total(tab) == ["1", "Order ¥300"]
  expect tab.texts(css(".tile .file-name")) == ["cover.png"]
  tab.click("Undo")
  expect length_and_total(tab) == ["10", "Order ¥1,300"]
}

test "nothing is asked when there's an image for every page" {
  count = each(10, 12)
  tab = open_sample()
  go_to(tab, "Pages")
  drop_files(tab, numbered(strips(count)))
  expect not tab.is_visible(css("dialog"))
  expect tab.value("Pages in the file") == "{count}" and tab.count(css(".file-name")) == count
}

test "images come by the file chooser too, and pages after them lose their earlier images" {
  tab = open_new(3)
  tab.add_file("cover.png", "image/png", scan(1, 1, 1))
  tab.type(css("input[type=file]"), "cover.png")
  tab.click("Keep 3 pages")
  expect image_names(tab) == ["cover.png"]
  drop_files(tab, numbered(strips(3)))
  drop_files(tab, numbered(strips(2)))
  tab.click("Keep 3 pages")
  expect image_names(tab) == ["p1.png", "p2.png"] and tab.count(css(".tile")) == 3
}

test "keeping the length keeps what another tab did while the question was open" {
  tab = drop_cover_on_sample()
  open_tab(tab.address()).click("Pages in the file: more")
  tab.click("Keep 10 pages")
  expect tab.value("Pages in the file") == "11"
}

type Answer = shorten | keep | escape | back | reload

fn give(tab: BrowserTab, answer: Answer) {
  match answer {
    :shorten => tab.click(css("dialog button", showing: "Shorten"))
    :keep => tab.click(css("dialog button", showing: "Keep"))
    :escape => tab.press("escape")
    :back => tab.back()
    :reload => tab.reload()
  }
}

// This tab shows `shown_count` pages, since it may have missed another tab's save.
test "images take no page or mark from the saved file, unless the customer agrees" {
  set_time_limit(120s)
  (image_count, shown_count) = (each(1, 3, 4, 5), each(4, 2, 6))
  zine =
    booklet(4, [:set_selected(2, false), :set_blanks_before(3, 1), :pair(3), :set_color(4, true)])

  tab = open_stored(zine.after(:resize(shown_count)))
  go_to(tab, "Pages")
  tab.store(:local, "order", as_saved([zine]), is_heard: false)

  drop_files(tab, numbered(strips(image_count)))
  expect saved_by(tab).documents[0].pages.all.first_items(4) == zine.pages.all
  expect tab.is_visible(css("dialog")) == (image_count < 4)
  var length = max(image_count, 4)
  if image_count < 4 {
    expect tab.has_text(css("dialog"), "the file has 4 pages")
    answer = each(Answer.all)
    give(tab, answer)
    if answer == :shorten { length = image_count }
  }

  expect saved_by(tab).documents == [zine.after(:resize(length))]
}

test "images become the pages in the order of their names, and can be removed" {
  tab = open_new(8)
  notes = Upload { name: "notes.txt", kind: "text/plain", bytes: "hello".bytes }
  drop_files(tab, named(["p10.png"]) + [notes] + named(["p2.png", "p1.png"]))
  tab.click("Shorten to 3 pages")
  expect tab.value("Pages in the file") == "3"
  go_to(tab, "Color")
  shown = [1, 2, 3].map(n => tab.attribute(css(".tile:nth-child({n}) img"), "title") else "")
  expect shown == ["p1.png", "p2.png", "p10.png"]
  go_to(tab, "Pages")
  tab.click("Remove my images")
  expect tab.count(css(".tile img")) == 0 and tab.count(css(".tile")) == 3
}

test "a scan with no number is the cover, on the screen and in the print file" {
  set_time_limit(120s)
  names: List<Text> = ["scan.png", "scan (2).png", "scan (3).png", "scan (4).png"]
  tab = open_new(4)
  drop_files(tab, [2, 0, 3, 1].map(i => Upload { name: names[i], bytes: scan(i + 1, 1100, 100) }))
  expect image_names(tab) == names
  tab.click(css(".basket"))
  save(tab)
  expect sides_of(last_file(tab)) == ["1 4", "3 2"]
}

const sets_in_order: List<List<Text>> = [
  ["Untitled.png", "Untitled 2.png", "Untitled 3.png", "Untitled 10.png"],
  ["zine.png", "zine_1.jpg", "zine_2.png"],
  ["p1.png", "p1-2.png", "p2.png", "p10.png"],
  ["a.gif", "a.png", "b.gif", "b.png"],
  ["01.png", "02.png", "03.png", "cover.png"],
]

test "names are ordered without their endings, however they're chosen" {
  set_time_limit(120s)
  names = each(sets_in_order)
  tab = open_new(names.size)
  for cut in 0..names.size {
    chosen = names[cut..] + names[..cut]
    for order in [chosen, chosen.reversed()] {
      drop_files(tab, named(order))
      expect image_names(tab) == names
    }
  }
}

// Both are in order. A browser's own sort has 0 tie with 00, and puts the Thai names the other way
// round, since it files a word under its consonant.
const stems: List<Text> = [
  "0", "00", "1", "1-2", "1.5", "2", "10", "a", "a (2)", "a (10)", "a_1", "a-1", "a.b", "a.png",
  "a2", "ab", "B", "c", "เ", "เก", "表紙", "表紙 2",
]

const endings: List<Text> = ["gif", "jpeg", "JPG", "png", "webp"]

test "any names go in order, whatever their endings and the order that they're chosen in" {
  set_time_limit(120s)
  var rng = random.new(1)
  every_name = stems.flat_map(stem => endings.map(ending => "{stem}.{ending}"))
  tab = open_new(12)
  for _ in 0..20 {
    var drawn = copy every_name
    rng.shuffle(edit drawn)
    drop_files(tab, named(drawn[..12]))
    expect image_names(tab) == every_name.filter(name => drawn[..12].has(name))
  }

  var all = copy every_name
  rng.shuffle(edit all)
  drop_files(tab, named(all))
  expect image_names(tab) == every_name
}

test "a file that isn't an image changes nothing" {
  tab = open_new(8)
  drop_files(tab, [Upload { name: "zine.pdf", kind: "application/pdf", bytes: "%PDF".bytes }])
  expect tab.screen().contains("Choose from 1 to 120 images, one for each page")
  expect tab.value("Pages in the file") == "8"
}

test "an image is gray until its page is in color, and one that's damaged is named" {
  tab = open_new(2)
  drop_files(tab, [Upload { name: "1.png" }, damaged("2.png")])
  go_to(tab, "Color")
  expect becomes_true(5s, () => tab.is_visible("Can't show 2.png"))
  expect tab.count(css(".tile .mono img")) == 1
  tab.click("Page 1 in color")
  expect tab.count(css(".tile .mono img")) == 0 and tab.count(css(".tile img")) == 1
}

test "a damaged image shows once it's been mended and dropped again" {
  tab = open_new(1)
  drop_files(tab, [damaged("1.png")])
  expect becomes_true(5s, () => tab.is_visible("Can't show 1.png"))
  drop_files(tab, named(["1.png"]))
  expect becomes_true(5s, () => tab.is_visible(css(".tile img")))
  expect not tab.is_visible("Can't show 1.png")
}

test "each page shows its latest image, whatever was dropped before" {
  set_time_limit(120s)
  tab = open_new(1)
  first_name = each("a.png", "b.png")
  for (name, is_sound) in [(first_name, each(true, false)), ("b.png", each(true, false))] {
    drop_files(tab, [if is_sound { Upload { name } } else { damaged(name) }])
    complaints: List<Text> = if is_sound { [] } else { ["Can't show {name}"] }
    expect becomes_true(5s, () => {
      tab.texts(css(".tile .title")) == complaints and tab.is_visible(css(".tile img")) == is_sound
    })
  }
}

test "a file that's passed over is named, and each page says which image it has" {
  tab = open_new(3)
  tiff = Upload { name: "p2.tif", kind: "image/tiff", bytes: "II*".bytes }
  drop_files(tab, [Upload { name: "p1.png" }, tiff, Upload { name: "p3.png" }])
  tab.click("Keep 3 pages")
  expect tab.value("Pages in the file") == "3"
  expect tab.screen().contains("Left out 1 file that isn't PNG, JPEG, WebP or GIF: p2.tif.")
  expect tab.texts(css(".tile:not(:last-child) .file-name")) == ["p1.png", "p3.png"]
}

test "just five files that are passed over are named, and 121 images change nothing" {
  set_time_limit(120s)
  tab = open_new(1)
  notes = ["a", "b", "c", "d", "e", "f", "g"].map(letter => Upload {
    name: "{letter}.txt",
    kind: "text/plain",
    bytes: "hello".bytes,
  })

  drop_files(tab, named(["p1.png"]) + notes)
  expect image_names(tab) == ["p1.png"]
  expect tab.screen().contains(
    "Left out 7 files that aren't PNG, JPEG, WebP or GIF: a.txt, b.txt, c.txt, d.txt, e.txt and others."
  )

  drop_files(tab, numbered(strips(121), prefix: "other "))
  expect tab.screen()
    .contains("Choose from 1 to 120 images, one for each page, as PNG, JPEG, WebP or GIF.")
  expect tab.value("Pages in the file") == "1" and image_names(tab) == ["p1.png"]
}

test "every file that's dropped is named on a page, or else in the warning" {
  tab = open_new(8)
  var usable = named(["0.png"]), others = List<Upload>()
  for i, kind in ["image/heic", "image/jpeg", "application/pdf", "image/webp", "", "image/gif"] {
    file = Upload { name: "page {i}", kind }
    if i % 2 == 1 { usable.push(file) } else { others.push(file) }
  }

  drop_files(tab, others + usable)
  give(tab, each(Answer.shorten, Answer.keep, Answer.escape, Answer.back))
  go_to(tab, "Pages")
  expect tab.texts(css(".tile .file-name")) == usable.map(file => file.name)
  expect tab.screen().contains("GIF: {others.map(file => file.name).join(", ")}.")
}
