// Where an image goes on its side of a sheet, and how finely it prints there. Lengths are in
// microns, so that they're whole numbers.
import ./plan { Plan }

pub const microns_per_inch = 25_400

// A machine can't print any nearer to the edge.
const margin = 5_000

pub const least_dpi = 150

// Art is often drawn at 350 dpi, and is a little finer than that once it has margins.
const most_dpi = 400

pub type PixelCount = Int where 1 <= it < 1 << 32
pub data Pixels { width: PixelCount, height: PixelCount }

// These limits are well outside any paper's.
type PageLength = Int where 2 * margin < it <= 1_000_000
pub data Area { width: PageLength, height: PageLength }

// `left` and `top` are from the side's own edges.
pub data Frame { left: Int, top: Int, width: Int, height: Int }

// A booklet's side is landscape, and any other is portrait.
pub fn side_area(plan: Plan) -> Area {
  (short, long) = (plan.paper.width_mm * 1000, plan.paper.height_mm * 1000)
  if plan.is_booklet {
    Area { width: long, height: short }
  } else {
    Area { width: short, height: long }
  }
}

// One page of the finished book.
pub fn page_area(plan: Plan) -> Area {
  claim result.width * (if plan.is_booklet { 2 } else { 1 }) == side_area(plan).width
  claim result.height == side_area(plan).height

  side = side_area(plan)
  if plan.is_booklet { Area { ..side, width: side.width / 2 } } else { side }
}

// `column` is 1 for the right half of a booklet's side, and otherwise 0.
pub fn frame_of(image: Pixels, page: Area, column: Int, touches_fold: Bool) -> Frame {
  require 0 <= column <= 1

  // These are the gaps to the page's four edges.
  spec left = result.left - column * page.width
  spec right = page.width - left - result.width
  spec bottom = page.height - result.top - result.height
  spec inner = if column == 0 { right } else { left }
  spec outer = if column == 0 { left } else { right }

  // Nothing is cut off by the machine, or strays onto the next page.
  claim result.top >= margin and bottom >= margin and outer >= margin
  claim if touches_fold { inner == 0 } else { inner >= margin }

  // It's as large as the margins allow, whether or not it slides.
  claim 1 <= result.width <= page.width - 2 * margin and result.height >= 1
  claim result.width == page.width - 2 * margin or result.height == page.height - 2 * margin

  // To the micron, it's centered and unstretched.
  claim 0 <= bottom - result.top <= 1 and (touches_fold or 0 <= right - left <= 1)
  claim (result.width - 1) * image.height < result.height * image.width
  claim (result.height - 1) * image.width < result.width * image.height

  (width, height) = fitted(image, page)
  centered = column * page.width + (page.width - width) / 2
  at_fold = if column == 0 { page.width - width } else { page.width }
  Frame {
    left: if touches_fold { at_fold } else { centered },
    top: (page.height - height) / 2,
    width,
    height,
  }
}

fn fitted(image: Pixels, page: Area) -> (Int, Int) {
  (width, height) = (page.width - 2 * margin, page.height - 2 * margin)
  if image.width * height >= image.height * width {
    (width, (image.height * width).ceil_div(image.width))
  } else {
    ((image.width * height).ceil_div(image.height), height)
  }
}

pub fn is_blurry(image: Pixels, page: Area) -> Bool {
  // The resolution is taken along an edge that reaches the margins, whose length isn't rounded.
  spec frame = frame_of(image, page, 0, false)
  claim result
    == (image.width * 25_400 < 150 * frame.width and image.height * 25_400 < 150 * frame.height)

  (width, height) = fitted(image, page)
  image.width * microns_per_inch < least_dpi * width
    and image.height * microns_per_inch < least_dpi * height
}

// How many of an image's pixels go in the file.
pub fn pixels_kept(image: Pixels, page: Area) -> Pixels {
  spec frame = frame_of(image, page, 0, false)
  claim result.width <= image.width and result.height <= image.height
  claim result.width == image.width or result.width * 25_400 >= 400 * frame.width
  claim result.height == image.height or result.height * 25_400 >= 400 * frame.height

  (width, height) = fitted(image, page)
  Pixels {
    width: min(image.width, (width * most_dpi).ceil_div(microns_per_inch)),
    height: min(image.height, (height * most_dpi).ceil_div(microns_per_inch)),
  }
}
