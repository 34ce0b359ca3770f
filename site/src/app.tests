import test_tabs { css, open_tab }
import ./editor { Step }
import ./helpers/downloads { last_file, save }
import ./helpers/scans { drop_files, numbered, scans }
import ./helpers/visits { enter, go_to, meter, open_new, open_sample }

with test_tabs

// README.md gives this as its example.
test "the sample goes from the first screen to its print file" {
  set_time_limit(120s)
  tab = open_sample()
  expect tab.texts(css(".basket")) == ["Order ¥1,300"]
  go_to(tab, "Pages")
  drop_files(tab, numbered(scans(10, 1100, 100)))

  go_to(tab, "Blanks")
  expect tab.texts(css(".notice")) == ["Pages 5–6 are split by a page turn."]
  tab.click(css(".offer", text: "Put a blank before page 5 Joins pages 5–6 Save ¥200"))

  go_to(tab, "Review")
  tab.click("To the order")
  expect tab.texts(css(".notes dd"))[0] == "1-4, blank, 5-9, blank, 10"
  expect tab.texts(css(".settings dd"))[1] == "1-3, 6"
  expect tab.texts(css(".total strong, .purse li")) == ["¥1,100", "¥500 × 2", "¥100 × 1"]

  save(tab)
  expect tab.downloads().map(file => file.name) == ["Night Train Cats.pdf"]
  expect last_file(tab).size == 6
}

test "an unknown address leads back to the order" {
  tab = open_tab("/nowhere")
  tab.click("Go to your order")
  expect tab.is_visible("Start a document")
}

test "every screen fits a small phone, even with a long title and a high price" {
  tab = open_sample()
  tab.resize(360, 640)
  go_to(tab, "Pages")
  enter(tab, "Title", "W".repeat(60))
  enter(tab, "Pages in the file", "40")
  tab.click(css(".basket"))
  enter(tab, "Copies of {"W".repeat(60)}", "99")
  expect not tab.overflows_horizontally(css("html"))
  for step in Step.all {
    tab.visit("/?document=1&step={step.name}")
    expect tab.texts(css("h1")) == [step.heading]
    expect not tab.overflows_horizontally(css("html"))
  }
}

test "a new step starts at its top" {
  tab = open_new(60)
  tab.click("Print page 60")
  expect tab.bounding_box(css("h1")).y < 0.0
  tab.click("Next")
  expect tab.bounding_box(css("h1")).y > 0.0
}

test "Tab scrolls a blank's button out from behind the bottom bar" {
  tab = open_new(24)
  go_to(tab, "Blanks")
  tab.focus("Add a blank before page 1")
  for number in 2..=24 {
    tab.press("tab")
    button = tab.bounding_box("Add a blank before page {number}")
    expect not button.overlaps(tab.bounding_box(css(".bottom")))
  }
}

test "Tab reaches the end of every step, and no control is under the bar when it has the focus" {
  set_time_limit(120s)
  (width, height) = each((1280, 800), (700, 500), (360, 640))
  tab = open_new(14)
  tab.resize(width, height)
  for step in Step.all {
    tab.visit("/?document=1&step={step.name}")
    tab.focus(css("[role=tabpanel]"))
    tab.press("tab")
    while not tab.is_focused("Back") {
      expect not tab.bounding_box(css(":focus")).overlaps(tab.bounding_box(css(".bottom")))
      tab.press("tab")
    }
  }
}

test "the longest file is laid out in full" {
  tab = open_new(120)
  expect tab.is_disabled("Pages in the file: more")
  go_to(tab, "Pictures")
  tab.click("Link pages 117 and 118")
  go_to(tab, "Blanks")
  tab.click(css(".offer strong", text: "Put a blank before page 117"))
  expect meter(tab) == ["31", "4", "0", "¥620"]
}

test "tapping at random never breaks a step" {
  set_time_limit(120s)
  tab = open_sample()
  go_to(tab, Step.all[each(0..7)].label)
  tab.run_random_steps(25)
}

const style_sheet: [u8] = embed "../style.css"

// A page test can't see colors. This sheet also reaches the buttons of Stet's own notices, whose
// words are light on dark.
test "a rule that gives a button its background gives its words a color too" {
  rules = style_sheet.utf8_lossy().split('}').list().map(rule => Text(rule.trim()))
  filled = rules.filter(rule => rule.contains("button") and rule.contains(" background"))
  expect not filled.is_empty()
  expect filled.filter(rule => not rule.contains(" color:")) == []
}
