# Reviews

## 2027-01-09, at 9327881

One small bug. No wrong price, page order or ink was found, and no saved order was lost.

### What was tried

All of it was on the built site, in Chromium.

- 70 random documents, against a separate model: the Sheets step's prices, the total, and each saved PDF's sides, inks and places at the fold. Each of their 38 offers was pressed, and its price and cover warning compared. All agreed, as did the totals of the ticket's cases 1, 2 and 7.
- 30 odd ranges, 14 odd titles, a Japanese input method, a typed number left for a button, double taps, and swipes on a phone's screen.
- Images that were cut short or damaged in each of the four formats, all eight ways that a photo can be marked as turned, and sizes from 1 × 1 to 12,144 × 17,197.
- 120 plain color pages of 2894 × 4093 on A3, which saved in 80 s. With noisy images in a private window, the page ran out of room, said so and saved nothing.
- Saving while offline, Escape while saving, Undo after Remove and Start over, two tabs at once, a frozen tab, a damaged order, full storage, and the printed slip of 14 documents.

A shop's machine and other browsers weren't tried.

### Bugs

1. **A title that's only dots gives a print file with no extension** (small).
   - Input: title a document `...` or `.`, choose its images, and save the print file.
   - Right: a name that ends in `.pdf`, as every other title got, since phones and shops' machines tell a PDF by that.
   - Seen: the download is named `pdf`, and the document says "Print file saved".

### For the owner to decide

README.md allows each of these, but they could cost a user something.

1. **Blank inside covers are still charged with the switch on.** Six pages in a B4 booklet, with a blank before pages 2 and 6, are `1 6`, `_ _`, `2 5`, `4 3`. 30 copies cost ¥1,200, where the ticket's words give ¥900. The Sheets step says why. This is the question at the top of README.md.
2. **A back cover stops flat sheets from skipping, and no offer says so.** Three pages on two-sided A4, with 30 copies and the switch on, cost ¥1,200 with a back cover and ¥900 without.
3. **With a skipped side, the receipt is too low for someone who makes their own file.** Those same three pages, with no back cover, are ¥900. But the slip says to match "Page order", which is `1-3, blank`, and four sides a copy come to ¥1,200. Nothing on the slip warns of that.
4. **An image with no number goes after its numbered fellows.** `scan.png`, `scan (2).png`, `scan (3).png` and `scan (4).png` are printed in the order 2, 3, 4, 1, so the cover comes last. The Pages step shows the names, but only renaming the files changes their order.
5. **Undo doesn't bring images back.** Dropping a corrected `p5.png` on a document with 12 images puts it on page 1 and removes the rest, even if the question is closed with Escape. And after leaving out page 3 and pressing "Remove my images", Undo brings back page 3, and not the images.
6. **"Print file saved" stays after an image is edited on the disk,** so the old art could be taken to the shop. Saving again is refused with "There's no image that opens for page 4", though that image is sound and only has to be chosen again.

## 2027-01-09, a second look, at 93f3fc5

Three bugs, each in an uncommon case. No wrong price or page order was found, and no saved order was lost. The code is the same as in the review above, so its findings still stand.

### What was tried

All of it was on the built site, in Chromium, and was chosen because the review above didn't try it.

- Review against the saved PDF, for animated, 16-bit, half-transparent, gamma-tagged and wide-gamut images, and for a PNG and a WebP that are marked as turned.
- 600 dpi art, for seams and moiré, and a booklet of 120 such pages, which saved in 88 s.
- Cancel at six moments and then saving again at once. Back while saving, and while asked to shorten the file. Saving in a hidden tab while another changed the document.
- 3,000 random clicks, drops, reloads, Backs and Forwards in two tabs. There was no error, and the total always agreed with a separate model.
- Plain HTTP, blocked storage, cleared site data, Arabic and German browsers, 11 odd addresses, dropped folders, and odd file names.
- Phones from 320 pixels wide, one on its side in dark mode, the offers for 60 split pictures on a slowed processor, and the printed slip of 150 documents.

A shop's machine and other browsers weren't tried.

### Bugs

1. **An animated image prints a different picture from the one in Review, with no warning.**
   - Input: a one-page document, in color, whose image is a GIF of 1100 × 1550 that plays once. Its first frame is white and its last is a red disc, as in a recording of a drawing being made.
   - Right: the file has the picture that Review shows, or there's a warning. GIF is one of the formats that the page asks for, and the print file's ticket says that the file is the book in Review.
   - Seen: Review rests on the disc. Every pixel in the PDF is white, its side is priced as color, and the document says "Print file saved". An animated PNG does the same.
2. **After the site's data is cleared, a new document has an old one's images** (small).
   - Input: give the sample 10 images, and save its file. Clear the site's data with the tab still open, which brings back the first screen, and press "Start a document". The data was cleared through Chromium's debugging protocol.
   - Right: a new document has no images, and has never been saved. On a shared device, they'd be the last person's art.
   - Seen: its 8 pages show the sample's first 8 images, and it says "Changed since you saved the print file". "Untitled.pdf" is saved with those images.
3. **On a narrow phone, the receipt's amounts are cut off** (small).
   - Input: the sample's order, on a screen that's 320 pixels wide.
   - Right: the lines read ¥1,250 and ¥50, since README.md has every screen fitting a phone.
   - Seen: they read `¥1,` and nothing, until the table is scrolled sideways. The total is whole. The table overflows by 46 pixels there, by 6 at a width of 360, and not at 375.

### For the owner to decide

1. **Lowering "Pages in the file" drops marks without asking,** though shortening it by images asks first. On the sample, press − and then +. The back cover is no longer in color, and the total is still ¥1,300, so the price doesn't give it away. Undo brings the mark back, until a reload.
2. **Linking a page to half of a picture unlinks that picture without a word.** On the sample, press "4–5". The whale on pages 5–6 is no longer a picture, and "Split" falls from 1 to 0, though a page turn still cuts it in two.
3. **Two pages can't be linked across one that's left out.** With page 3 left out, pages 2 and 4 are neighbors in the book, but have no button to link them. So they can get no warning of a split.
4. **Black and white art at 600 dpi turns partly gray when it's reduced to 400.** In a B5 page covered with dot screens, 22% to 37% of the pixels became gray, and the finest screen, at 85 lines an inch, gained a faint plaid. The 0.4 MB image made a PDF of 7.8 MB, and 120 of them made 933 MB. Review shows the original, and nothing says that it will be reduced.
