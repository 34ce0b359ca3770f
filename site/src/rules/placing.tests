import ../helpers/examples { booklet, handout }
import ./paper { Paper }
import ./plan { plan_of }

const drawing = Pixels { width: 1820, height: 2570 }

fn half_of(paper: Paper) -> Area { page_area(plan_of(booklet(4, [:set_paper(paper)]))) }

// Where a frame runs across its side and then down it, in millimeters.
fn reach(frame: Frame) -> Text {
  edges = [frame.left, frame.left + frame.width, frame.top, frame.top + frame.height]
  edges.map(edge => (F64(edge) / 1000.0).to_fixed(1)).join(" ")
}

test "a side is the paper's size, and is landscape only for a booklet" {
  expect side_area(plan_of(booklet(4))) == Area { width: 364_000, height: 257_000 }
  expect side_area(plan_of(handout())) == Area { width: 210_000, height: 297_000 }
  expect half_of(:b5) == Area { width: 128_500, height: 182_000 }
}

test "an image is centered on its half, unless it slides to the fold" {
  expect reach(frame_of(drawing, half_of(:b4), 0, false)) == "5.0 177.0 7.1 249.9"
  expect reach(frame_of(drawing, half_of(:b4), 1, false)) == "187.0 359.0 7.1 249.9"
  expect reach(frame_of(drawing, half_of(:b4), 0, true)) == "10.0 182.0 7.1 249.9"
  expect reach(frame_of(drawing, half_of(:b4), 1, true)) == "182.0 354.0 7.1 249.9"
}

test "a square image fills the width, and a tall one the height" {
  square = Pixels { width: 2000, height: 2000 }
  expect reach(frame_of(square, page_area(plan_of(handout())), 0, false)) == "5.0 205.0 48.5 248.5"
  tall = Pixels { width: 1000, height: 2470 }
  expect reach(frame_of(tall, half_of(:b4), 1, false)) == "223.0 323.0 5.0 252.0"
  expect reach(frame_of(tall, half_of(:b4), 0, true)) == "82.0 182.0 5.0 252.0"
}

test "the thinnest image still has some width" {
  thread = Pixels { width: 1, height: 1_000_000 }
  expect frame_of(thread, half_of(:b5), 0, false).width == 1
  expect pixels_kept(thread, half_of(:b5)) == Pixels { width: 1, height: 2709 }
}

test "an image is blurry under 150 dpi, at the size that it's printed" {
  images = [Pixels { width: 1000, height: 1412 }, Pixels { width: 1100, height: 1553 }]
  expect images.map(image => is_blurry(image, half_of(:b4))) == [true, false]
  expect images.map(image => is_blurry(image, half_of(:a3))) == [true, true]
  expect images.map(image => is_blurry(image, half_of(:a4))) == [false, false]

  // 172 mm at 150 dpi is 1015.7 pixels, and 247 mm is 1458.7.
  expect is_blurry(Pixels { width: 1015, height: 9 }, half_of(:b4))
  expect not is_blurry(Pixels { width: 1016, height: 9 }, half_of(:b4))
  expect is_blurry(Pixels { width: 9, height: 1458 }, half_of(:b4))
  expect not is_blurry(Pixels { width: 9, height: 1459 }, half_of(:b4))
}

test "every pixel is kept up to 400 dpi" {
  fine = Pixels { width: 2508, height: 3541 }
  expect pixels_kept(fine, half_of(:b4)) == fine
  expect pixels_kept(Pixels { width: 6000, height: 4000 }, half_of(:b4))
    == Pixels { width: 2709, height: 1806 }
}
