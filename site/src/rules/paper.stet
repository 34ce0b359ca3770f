// The paper that the machine holds, and the ways that sheets become a book.

// Prices are in yen for one side of one sheet, and are typical of a convenience store's copier.
pub table Paper | label: Str | folded_label: Str | width_mm: Int | height_mm: Int | mono_yen: Int
    | color_yen: Int {
  b5 | "B5" | "B6" | 182 | 257 | 10 | 50
  a4 | "A4" | "A5" | 210 | 297 | 10 | 50
  b4 | "B4" | "B5" | 257 | 364 | 10 | 50
  a3 | "A3" | "A4" | 297 | 420 | 10 | 80
}

pub table Folding | label: Str        | pages_per_sheet: Int {
  booklet         | "Folded booklet"  | 4
  two_sided       | "Flat, two-sided" | 2
  one_sided       | "Flat, one-sided" | 1
}

// The bound edge, as seen from the front cover.
pub table Spine | label: Str {
  left          | "Spine on the left"
  right         | "Spine on the right"
}
