import test_tabs { BrowserTab, css, open_blank_tab, open_tab }
import ../helpers/visits { swipe }

with test_tabs

fn caption_on(tab: BrowserTab) -> Text { tab.texts(css(".caption")).join("") }

test "the buttons turn the book from cover to cover" {
  tab = open_tab("/")
  tab.click("Turn back")
  expect tab.is_disabled("Turn back")
  var captions: List<Text> = [caption_on(tab)]
  while not tab.is_disabled("Turn the page") {
    tab.click("Turn the page")
    captions.push(caption_on(tab))
  }

  expect captions == [
    "Front cover: page 1",
    "Open at page 2 and page 3",
    "Open at page 4 and blank",
    "Open at page 5 and page 6",
    "Open at page 7 and page 8",
    "Open at page 9 and blank",
    "Back cover: page 10",
  ]
}

test "the left arrow goes forward in a book with its spine on the right" {
  tab = open_tab("/")
  tab.press_in(css(".stage"), "left")
  expect tab.texts(css(".showing .folio")) == ["4", "blank"]
  for _ in 0..4 { tab.press("right") }
  expect tab.texts(css(".showing .folio")) == ["1"]
}

// The display copy has its spine on the right, so a forward swipe goes from left to right.
test "a swipe or a tap turns a leaf, and a swipe that's given up doesn't" {
  tab = open_tab("/")
  swipe(tab, 50.0, 300.0)
  expect caption_on(tab) == "Open at page 4 and blank"
  swipe(tab, 50.0, 80.0)
  expect caption_on(tab) == "Open at page 4 and blank"
  swipe(tab, 50.0, 50.0)
  expect caption_on(tab) == "Open at page 5 and page 6"
  swipe(tab, 300.0, 50.0)
  expect caption_on(tab) == "Open at page 4 and blank"
}

test "a touch that's taken over by scrolling turns nothing, and a second finger is ignored" {
  tab = open_blank_tab()
  tab.add_touch_screen()
  tab.visit("/")
  tab.finger_down(css(".stage"), 50.0, 100.0)
  tab.finger_move(css(".stage"), 300.0, 100.0)
  tab.cancel_touch()
  expect caption_on(tab) == "Open at page 2 and page 3"
  expect tab.count(css(".held")) == 0

  tab.finger_down(css(".stage"), 50.0, 100.0)
  tab.finger_move(css(".stage"), 300.0, 100.0)
  tab.finger_down(css(".stage"), 400.0, 100.0, finger: 2)
  tab.finger_up(finger: 2)
  tab.finger_up()
  expect caption_on(tab) == "Open at page 4 and blank"
}

test "a shut book opens wherever it's tapped" {
  x = each(50.0, 500.0)
  tab = open_tab("/")
  tab.click("Turn back")
  swipe(tab, x, x)
  expect caption_on(tab) == "Open at page 2 and page 3"
  for _ in 0..5 { tab.click("Turn the page") }
  swipe(tab, x, x)
  expect caption_on(tab) == "Open at page 9 and blank"
}
