import test_tabs { css }
import ../rules/examples { booklet }
import ../rules/sample { sample_zine }
import ../visits { open_stored, order_sample }
import ./saves { last_file, order_with, save, scan, scans, sides_of }

with test_tabs

test "with no images nothing is saved, and a button leads to the Pages step" {
  tab = order_sample()
  save(tab)
  expect tab.has_text(css("dialog"), "There's no image that opens for pages 1-10.")
  tab.click("Go to Pages")
  expect tab.address() == "/?document=1&step=pages" and tab.downloads() == []
}

test "pages whose images are missing or won't open are named together, and can be left out" {
  set_time_limit(120s)
  var images = scans(7)
  images[2] = "These are my notes.".bytes.list()
  tab = order_with(sample_zine(1), images)
  save(tab)
  expect tab.has_text(css("dialog"), "for pages 3, 8-10.") and tab.downloads() == []
  tab.click("Go to Pages")
  for page in [3, 8, 9, 10] { tab.click("Print page {page}") }
  tab.click(css(".basket"))
  save(tab)
  expect sides_of(last_file(tab)) == ["1 7", "_ 2", "4 _", "6 5"]
}

test "an image that's cut short or empty doesn't count as opening" {
  whole = scan(2)
  tab = order_with(booklet(2), [scan(1), whole[..each(0, whole.size / 2)].list()])
  save(tab)
  expect tab.has_text(css("dialog"), "for page 2.")
  tab.click("Close")
  expect tab.address() == "/" and tab.downloads() == []
}

test "with no pages selected, there's nothing to save" {
  is_selected = each(true, false)
  tab = open_stored(booklet(1, [:set_selected(1, is_selected)]))
  tab.visit("/")
  expect tab.is_enabled("Save the print file") == is_selected
}
