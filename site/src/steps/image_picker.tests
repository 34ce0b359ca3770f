import test_tabs { BrowserTab, css }
import ../visits { go_to, open_new }

with test_tabs

fn add_image(tab: BrowserTab, name: Str) {
  tab.add_file(name, "image/svg+xml", `<svg xmlns="http://www.w3.org/2000/svg"/>`.bytes)
}

test "images become the pages in the order of their names, and can be removed" {
  tab = open_new(8)
  for name in ["p10.svg", "p2.svg", "p1.svg"] { add_image(tab, name) }
  tab.add_file("notes.txt", "text/plain", "hello".bytes)
  tab.drop_files(css(".images"), ["p10.svg", "notes.txt", "p2.svg", "p1.svg"])
  expect tab.value("Pages in the file") == "3"
  go_to(tab, "Color")
  shown = [1, 2, 3].map(n => tab.attribute(css(".tile:nth-child({n}) img"), "title") else "")
  expect shown == ["p1.svg", "p2.svg", "p10.svg"]
  go_to(tab, "Pages")
  tab.click("Remove my images")
  expect tab.count(css(".tile img")) == 0 and tab.count(css(".tile")) == 3
}

test "a file that isn't an image changes nothing" {
  tab = open_new(8)
  tab.add_file("zine.pdf", "application/pdf", "%PDF".bytes)
  tab.drop_files(css(".images"), ["zine.pdf"])
  expect tab.screen().contains("Choose from 1 to 120 images, one for each page.")
  expect tab.value("Pages in the file") == "8"
}
