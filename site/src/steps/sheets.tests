import test_tabs { css, open_tab }
import ../helpers/examples { booklet, card, class_notes, handout, skipping }
import ../helpers/visits { choose, go_to, meter, open_new, open_sample, open_stored, skip_switch }

with test_tabs

test "the sample's sheets show their pages from left to right, and each side's price" {
  tab = open_sample()
  go_to(tab, "Sheets")
  expect tab.has_text(css(".lead"), "Each copy is 3 sheets of B4.")
  expect tab.texts(css(".side .folio")).join(" ") == "1 10 filler 2 3 filler 9 4 5 8 7 6"
  expect tab.texts(css("figcaption")) == [
    "Outside Color ¥50",
    "Inside Color ¥50",
    "Outside Color ¥50",
    "Inside B&W ¥10",
    "Outside Color ¥50",
    "Inside Color ¥50",
  ]
}

test "a spine on the left mirrors every side" {
  tab = open_new(8)
  go_to(tab, "Paper")
  choose(tab, "Spine on the left")
  go_to(tab, "Sheets")
  expect tab.texts(css(".side .folio")).join(" ") == "8 1 2 7 6 3 4 5"
}

test "a flat sheet has a front and a back" {
  tab = open_new(1)
  go_to(tab, "Paper")
  choose(tab, "Flat, two-sided")
  go_to(tab, "Sheets")
  expect tab.texts(css(".side .folio")) == ["1", "filler"]
  expect tab.texts(css("figcaption")) == ["Front B&W ¥10", "Back B&W ¥10"]
}

test "a side is priced by its paper" {
  tab = open_sample()
  choose(tab, "A3 paper")
  go_to(tab, "Sheets")
  expect tab.texts(css(".rate"))[2..4] == ["Color ¥80", "B&W ¥10"]
}

// The reading order is proved for sheets that are put together in just this way.
test "the sheets say how to put them together" {
  tab = open_sample()
  go_to(tab, "Sheets")
  expect tab.has_text(css(".lead"), "with the insides up and sheet 1 at the bottom")
  expect tab.texts(css(".sheet h2")) == ["Sheet 1", "Sheet 2", "Sheet 3"]
  go_to(tab, "Paper")
  choose(tab, "Flat, two-sided")
  go_to(tab, "Sheets")
  expect tab.has_text(css(".lead"), "with sheet 1 on top, then staple the right edge.")
}

test "flat sheets are stapled at their spine, unless they're one-sided" {
  tab = open_stored(booklet(3, [:set_folding(:two_sided), :set_spine(:left)]))
  expect tab.has_text(css(".choice", showing: "B4 paper"), "257 × 364 mm")
  go_to(tab, "Sheets")
  expect tab.texts(css(".lead")) == [
    "Each copy is 2 sheets of B4. Stack them in order with sheet 1 on top, then staple the left edge.",
  ]

  go_to(tab, "Paper")
  choose(tab, "Flat, one-sided")
  go_to(tab, "Sheets")
  expect tab.texts(css(".lead")) == ["Each copy is 3 sheets of B4. They come out ready to use."]
  go_to(tab, "Blanks")
  expect tab.texts(css(".lead")) == ["One-sided sheets need no blanks."]
}

test "a skipped side is still drawn, and every price and count follows the switch" {
  tab = open_stored(class_notes())
  go_to(tab, "Sheets")
  expect not tab.is_checked(skip_switch) and meter(tab) == ["2", "1", "0", "¥2,400"]
  tab.click(skip_switch)
  expect tab.texts(css(".side .folio")) == ["1", "2", "3", "filler"]
  expect tab.texts(css("figcaption"))
    == ["Front B&W ¥10", "Back B&W ¥10", "Front Color ¥50", "Back Skipped"]
  expect meter(tab) == ["2", "1", "0", "¥2,100"] and not tab.is_visible(css(".kept"))

  go_to(tab, "Color")
  expect tab.texts(css(".tally")) == ["Each copy has 1 side in color and 2 in black and white."]

  tab.click(css(".basket"))
  expect tab.texts(css(".charges td"))
    == ["Untitled A4 color at ¥50", "30", "¥1,500", "Untitled A4 B&W at ¥10", "60", "¥600"]
  expect tab.texts(css(".total")) == ["Total for 60 sheets ¥2,100"]
  expect tab.texts(css(".purse li")) == ["¥500 × 4", "¥100 × 1"]
  expect tab.texts(css(".notes dd, .settings dd")) == [
    "1-3, blank",
    "3",
    "Spine on the right",
    "A4, two-sided, flip on the long edge, actual size, booklet mode off",
    "3",
  ]
}

test "a card whose inside is skipped has no B&W line" {
  tab = open_stored(card())
  go_to(tab, "Sheets")
  expect meter(tab)[3] == "¥600"
  tab.click(skip_switch)
  expect tab.texts(css("figcaption")) == ["Outside Color ¥50", "Inside Skipped"]
  tab.click(css(".basket"))
  expect tab.texts(css(".charges td")) == ["Untitled B4 color at ¥50", "10", "¥500"]
  expect tab.texts(css(".total")) == ["Total for 10 sheets ¥500"]
}

test "a blank side that has to stay keeps its price, and the step says why" {
  tab = open_stored(handout())
  go_to(tab, "Sheets")
  expect not tab.is_visible(css(".kept"))
  tab.click(skip_switch)
  expect tab.texts(css(".rate"))
    == ["B&W ¥10", "B&W ¥10", "B&W ¥10", "Color ¥50", "B&W ¥10", "Skipped"]
  expect tab.has_text(css(".kept"), "Any other blank side stays in the file at ¥10")
  expect meter(tab)[3] == "¥90"
}

test "one-sided sheets hide the switch, and keep its setting" {
  tab = open_stored(skipping(class_notes()))
  choose(tab, "Flat, one-sided")
  go_to(tab, "Sheets")
  expect not tab.is_visible(skip_switch)
  expect tab.texts(css(".rate")) == ["B&W ¥10", "B&W ¥10", "Color ¥50"]
  go_to(tab, "Paper")
  choose(tab, "Flat, two-sided")
  go_to(tab, "Sheets")
  expect tab.is_checked(skip_switch)
}

test "the switch is off in an order from before it, is one step to undo, and reaches other tabs" {
  tab = open_tab("/?document=1&step=sheets")
  tab.store(
    :local,
    "order",
    `{"documents":[{"id":1,"name":"","pages":{"all":[{"number":1,"is_selected":true,"is_color":false,"half":null,"blanks_before":0}]},"paper":"b4","folding":"booklet","spine":"right","has_back_cover":false,"copies":1}],"next_id":2}`,
  )
  tab.reload()
  expect not tab.is_checked(skip_switch) and meter(tab)[3] == "¥20"
  tab.click(skip_switch)
  other = open_tab(tab.address())
  expect other.is_checked(skip_switch) and meter(other)[3] == "¥10"
  tab.click("Undo")
  expect not tab.is_checked(skip_switch) and tab.is_disabled("Undo")
  expect not other.is_checked(skip_switch) and meter(other)[3] == "¥20"
}
