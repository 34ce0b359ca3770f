import test_tabs { BrowserTab, css, open_tab, role }
import ../printing/saves { choose_images, save, scans }
import ../visits { go_to, open_sample }

with test_tabs

fn save_sample() -> BrowserTab {
  tab = open_sample()
  go_to(tab, "Pages")
  choose_images(tab, scans(10, 1100, 100))
  save(tab)
  expect tab.texts(css(".saving .notice")) == ["Print file saved"]
  tab
}

fn start_over(tab: BrowserTab) {
  tab.click("Start over")
  tab.click(role(:button, "Empty the order"))
}

test "once the site's data is cleared, a new document has no images and was never saved" {
  set_time_limit(120s)
  tab = save_sample()
  tab.store(:local, "order", none)
  starter = if each(true, false) { tab } else { open_tab("/") }
  starter.click("Start a document")

  tab.click(css(".basket"))
  expect tab.count(css(".saving .notice")) == 0
  save(tab)
  expect tab.has_text(css("dialog"), "no image that opens for pages 1-8.")
  tab.click("Go to Pages")
  expect tab.count(css(".tile svg.art")) == 8 and tab.count(css(".file-name")) == 0
  expect tab.downloads().size == 1
}

test "Undo brings a document back with its images, and its file still saved" {
  set_time_limit(120s)
  tab = save_sample()
  if each(true, false) { tab.click("Remove Night Train Cats") } else { start_over(tab) }
  tab.click("Undo")
  expect tab.texts(css(".saving .notice")) == ["Print file saved"]
  tab.click("Change Night Train Cats")
  go_to(tab, "Pages")
  expect tab.texts(css(".file-name")) == List.filled_by(10, i => "p{i + 1}.png")
}
