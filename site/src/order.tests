import json
import random
import test_tabs { BrowserTab, css, open_tab }
import ./helpers/examples { booklet }
import ./helpers/visits {
  choose, enter, go_to, open_new, open_order, open_sample, order_sample, sample_copies, saved_by,
  start_over,
}
import ./rules/document { Document }

with test_tabs

fn add_titled(tab: BrowserTab, title: Str) {
  tab.click("Add a document")
  go_to(tab, "Pages")
  enter(tab, "Title", title)
  tab.click(css(".basket"))
}

// A tab that's frozen, or that has been left by a link, doesn't hear of another's save.
fn add_elsewhere(tab: BrowserTab, is_heard: Bool) {
  var saved = saved_by(tab)
  _ = saved.add("elsewhere", [:rename("Elsewhere"), :resize(4)])
  tab.store(:local, "order", json.encode(saved), is_heard: is_heard)
}

// One copy of the sample has five color sides and one in black and white, so it costs ¥260.
test "the order is priced by its copies, and outlasts a reload" {
  tab = order_sample()
  expect tab.texts(css(".format")) == ["B5 booklet, folded from B4 · 12 pages"]
  expect tab.texts(css(".basket")) == ["Order ¥1,300"]
  tab.click("{sample_copies}: fewer")
  tab.reload()
  expect tab.texts(css(".cost")) == ["¥1,040"]
}

test "Undo brings back a document that was removed, and Redo removes it again" {
  tab = order_sample()
  tab.click("{sample_copies}: more")
  tab.click("Remove Night Train Cats")
  expect tab.is_visible("Try the sample")
  tab.click("Undo")
  expect tab.value(sample_copies) == "6"
  tab.click("Redo")
  expect tab.is_visible("Try the sample") and tab.is_disabled("Redo")
}

test "two tabs share the order, and neither can undo the other's work" {
  first = order_sample()
  second = open_tab("/")
  second.click("{sample_copies}: more")
  expect first.value(sample_copies) == "6" and first.is_disabled("Undo")
  first.click("{sample_copies}: more")
  expect second.value(sample_copies) == "7"
}

test "a damaged order is set aside" {
  tab = open_tab("/")
  tab.store(:local, "order", `{"documents":[{"id":1,"pages":{"all":[{"number":7}]}}]}`)
  tab.reload()
  expect tab.is_visible("Try the sample")
}

test "the customer is told when their order can't be read, until they begin another" {
  message = "Your saved order couldn't be read, so this is a new one."
  tab = open_tab("/")
  expect not tab.is_visible(message)
  tab.store(:local, "order", `{"documents":[{"id":1,"pages":`)
  tab.visit(each("/", "/?document=1&step=color"))
  expect tab.is_visible(message)
  tab.visit("/")
  tab.click("Start a document")
  expect not tab.is_visible(message)
}

test "a saved order is set aside if its ids clash, or soon would" {
  (second_id, next_id, cards) = each((1, 2, 0), (2, 2, 0), (2, 3, 2))
  text = `{"documents":[{"id":1,PAGES},{"id":ID,PAGES}],"next_id":NEXT}`
    .replace("PAGES", `"pages":{"all":[{"number":1}]}`)
    .replace("ID", "{second_id}")
    .replace("NEXT", "{next_id}")

  tab = open_tab("/")
  tab.store(:local, "order", text)
  tab.reload()
  expect tab.count(css(".document")) == cards
}

test "removing a document leaves those before and after it" {
  tab = order_sample()
  for title in ["Second", "Third"] { add_titled(tab, title) }
  tab.click("Remove Second")
  expect tab.texts(css(".document h2")) == ["Night Train Cats", "Third"]
}

test "a tap that changes nothing isn't a step to undo" {
  tab = open_sample()
  for _ in 0..2 { choose(tab, "A3 paper") }
  tab.click("Undo")
  expect tab.texts(css(".basket")) == ["Order ¥1,300"]
}

test "Undo goes back 200 steps, and no further" {
  set_time_limit(120s)
  tab = open_order([booklet(4)], "/?document=1&step=pages")
  for _ in 0..201 { tab.click("Print page 2") }
  for _ in 0..200 { tab.click("Undo") }
  expect tab.is_disabled("Undo") and tab.has_text(css(".lead"), "Printing 3 of 4: 1, 3-4.")
}

test "a document that's added after a removal or an Undo gets an id of its own" {
  tab = order_sample()
  add_titled(tab, "Second")
  tab.click("Remove Night Train Cats")
  add_titled(tab, "Third")
  tab.click("Remove Third")
  tab.click("Undo")
  add_titled(tab, "Fourth")
  tab.click("Copies of Third: more")
  expect tab.texts(css(".document h2")) == ["Second", "Third", "Fourth"]
  expect tab.texts(css(".cost")) == ["¥40", "¥80", "¥40"]

  start_over(tab)
  tab.click("Try the sample")
  expect tab.address().contains("document=5&")
}

test "two tabs that edit one document keep each other's changes" {
  first = open_new(8)
  second = open_tab("/?document=1&step=color")
  first.click("Print page 2")
  second.click("Page 5 in color")
  first.click("Print page 7")
  second.click(css(".basket"))
  expect second.texts(css(".notes dd"))[..2] == ["1, 3-6, 8, 2 blanks", "5"]
}

test "Undo leaves a document that another tab added while this one was frozen" {
  tab = order_sample()
  tab.click("{sample_copies}: more")
  add_elsewhere(tab, is_heard: false)
  if each(false, true) { tab.click("{sample_copies}: more") }
  tab.click("Undo")
  expect tab.texts(css(".document h2")) == ["Night Train Cats", "Elsewhere"]
  expect tab.value(sample_copies) == "6" and tab.is_disabled("Undo")
}

type Move = add | more_copies | remove | start_over | undo | redo | heard_save | missed_save

// Undo and Redo are the likeliest, so that several come in a row.
const moves: List<Move> = Move.all + [Move.undo, Move.undo, Move.undo, Move.redo]

fn add_by(tab: BrowserTab, button: Str) {
  tab.click(button)
  tab.click(css(".basket"))
}

// An empty order can only be added to.
fn make_move(tab: BrowserTab, move: Move) {
  first = ".document:first-child"
  match move {
    :heard_save | :missed_save => add_elsewhere(tab, is_heard: move == :heard_save)
    :undo => if tab.is_enabled("Undo") { tab.click("Undo") }
    :redo => if tab.is_enabled("Redo") { tab.click("Redo") }
    _ if tab.count(css(first)) == 0 => add_by(tab, "Try the sample")
    :add => add_by(tab, "Add a document")
    :more_copies => tab.click(css("{first} .stepper button:last-child"))
    :remove => tab.click(css("{first} .tools .icon"))
    :start_over => start_over(tab)
  }
}

// Opening a tab in Chromium is slow, so this draws a few long runs and not many short ones.
test "Undo and Redo retrace just what this tab has saved since another last did" {
  set_time_limit(120s)
  var rng = random.new(each(1, 2, 3, 4))
  tab = order_sample()
  var past: List<List<Document>> = [[]], future = List<List<Document>>()
  for _ in 0..50 {
    move = moves[rng.below(moves.size)]
    before = saved_by(tab).documents
    make_move(tab, move)
    after = saved_by(tab).documents
    match move {
      :heard_save | :missed_save => (past, future) = ([], [])
      :undo => {
        expect after == (past.last() else before)
        if past.pop() is not none { future.push(before) }
      }
      :redo => {
        expect after == (future.last() else before)
        if future.pop() is not none { past.push(before) }
      }
      else => if after != before {
        past.push(before)
        future.clear()
      }
    }
  }
}

test "on a full device the customer is warned, and can still change the order and undo" {
  tab = open_sample()
  tab.set_storage_full(true)
  choose(tab, "A3 paper")
  tab.click(css(".basket"))
  add_titled(tab, "Second")
  expect tab.screen().contains("couldn't be saved")
  expect tab.texts(css(".cost")) == ["¥2,050", "¥40"]
  for _ in 0..3 { tab.click("Undo") }
  expect tab.texts(css(".cost")) == ["¥1,300"]
}
