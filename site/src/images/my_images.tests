import random
import test_tabs { BrowserTab, css, open_tab, wait }
import ../helpers/downloads { has_changed, is_saved, save, status }
import ../helpers/scans { drop_and_order, drop_files, image_names, numbered, scans, strips }
import ../helpers/visits { go_to, open_sample, saved_by, start_over }

with test_tabs

fn save_sample() -> BrowserTab {
  tab = open_sample()
  go_to(tab, "Pages")
  drop_and_order(tab, scans(10, 1100, 100))
  save(tab)
  expect status(tab) == is_saved
  tab
}

test "once the site's data is cleared, a new document has no images and was never saved" {
  set_time_limit(120s)
  tab = save_sample()
  tab.store(:local, "order", none)
  starter = if each(true, false) { tab } else { open_tab("/") }
  starter.click("Start a document")

  tab.click(css(".basket"))
  expect tab.count(css(".saving .notice")) == 0
  save(tab)
  expect tab.has_text(css("dialog"), "no image that opens for pages 1-8.")
  tab.click("Go to Pages")
  expect tab.count(css(".tile svg.art")) == 8 and tab.count(css(".file-name")) == 0
  expect tab.downloads().size == 1
}

test "Undo brings a document back with its images, and its file still saved" {
  set_time_limit(120s)
  tab = save_sample()
  if each(true, false) { tab.click("Remove Night Train Cats") } else { start_over(tab) }
  tab.click("Undo")
  expect status(tab) == is_saved
  tab.click("Change Night Train Cats")
  go_to(tab, "Pages")
  expect image_names(tab) == List.filled_by(10, i => "p{i + 1}.png")
}

test "documents that were saved before there were stamps are still told apart" {
  two_pages = `"pages":{"all":[{"number":1},{"number":2}]}`
  text = `{"documents":[{"id":1,PAGES},{"id":2,PAGES}],"next_id":3}`.replace("PAGES", two_pages)
  (first, second) = (".document:nth-child(1)", ".document:nth-child(2)")
  tab = open_tab("/?document=1&step=pages")
  tab.store(:local, "order", text)
  tab.reload()
  drop_and_order(tab, strips(2))
  for card in [first, second] {
    tab.click(css("{card} .saving button"))
    wait(1s)
  }

  expect tab.has_text(css("dialog"), "no image that opens for pages 1-2.")
  tab.click("Close")
  expect status(tab) == is_saved and tab.has_text(css(first), is_saved)
  expect tab.downloads().size == 1
  tab.click(css("{second} .stepper button:last-child"))
  expect tab.texts(css(".cost")) == ["¥20", "¥40"]
}

test "what's chosen for a document that has gone doesn't reach the one in its place" {
  tab = open_sample()
  go_to(tab, "Pages")
  is_asking = each(true, false)
  if is_asking { drop_files(tab, numbered(strips(2))) }

  // Unless it's asking whether to shorten the file, this tab misses what happens.
  other = open_tab("/", browser: "other")
  other.click(each("Start a document", "Try the sample"))
  tab.store(:local, "order", other.stored(:local, "order"), is_heard: is_asking)

  if is_asking { tab.click("Shorten to 2 pages") } else { drop_files(tab, numbered(strips(12))) }
  expect tab.count(css(".file-name")) == 0 and saved_by(tab) == saved_by(other)
}

type Move = start | choose | save | remove | undo_removal | undo_start_over | clear | miss_clearing

// What one tab should show of a document.
data Card { cover: Text = "", notice: Text = "" }

fn shown_in(tab: BrowserTab) -> List<Card> {
  List.filled_by(tab.count(css(".document")), i => {
    card = ".document:nth-child({i + 1})"
    has_image = tab.count(css("{card} .cover img")) > 0
    cover = if has_image { tab.attribute(css("{card} .cover img"), "title") else "" } else { "" }
    Card { cover, notice: tab.texts(css("{card} .saving .notice")).join("") }
  })
}

fn start_in(tab: BrowserTab) {
  tab.click(if tab.is_visible("Add a document") { "Add a document" } else { "Start a document" })
  tab.click(css(".basket"))
}

// Opening a tab in Chromium is slow, so this draws a few long runs and not many short ones.
test "in either tab, a document has just the images that were chosen for it there" {
  set_time_limit(120s)
  var rng = random.new(each(1, 2, 3))
  tabs = [open_tab("/"), open_tab("/")]
  moves = Move.all[..] + [Move.choose, Move.choose, Move.save]
  var model = List<List<Card>>()
  for step in 0..30 {
    (t, at) = (rng.below(2), rng.below(max(1, model.size)))
    (tab, card) = (tabs[t], ".document:nth-child({at + 1})")
    match if model.is_empty() { Move.start } else { moves[rng.below(moves.size)] } {
      :start => {
        start_in(tab)
        model.push([Card {}, Card {}])
      }
      :choose => {
        tab.click(css("{card} .tools button:first-child"))
        go_to(tab, "Pages")
        drop_files(tab, numbered(strips(8), prefix: "art{step} "))
        tab.click(css(".basket"))
        model[at][t].cover = "art{step} 1.png"
        if model[at][t].notice != "" { model[at][t].notice = has_changed }
      }
      :save => {
        tab.click(css("{card} .saving button"))
        wait(1s)
        if model[at][t].cover == "" { tab.click("Close") } else { model[at][t].notice = is_saved }
      }
      :remove => {
        tab.click(css("{card} .tools .icon"))
        _ = model.remove(at)
      }
      :undo_removal => {
        tab.click(css("{card} .tools .icon"))
        tab.click("Undo")
      }
      :undo_start_over => {
        start_over(tab)
        tab.click("Undo")
      }
      :clear => {
        tab.store(:local, "order", none)
        model.clear()
      }
      :miss_clearing => {
        tab.store(:local, "order", none, is_heard: false)
        start_in(tab)
        model = [[Card {}, Card {}]]
      }
    }

    for i in 0..2 { expect shown_in(tabs[i]) == model.map(both => both[i]) }
  }
}
