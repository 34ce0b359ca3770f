# Reviews

## 2027-01-09, at 9327881

One small bug. No wrong price, page order or ink was found, and no saved order was lost.

### What was tried

All of it was on the built site, in Chromium.

- 70 random documents, against a separate model: the Sheets step's prices, the total, and each saved PDF's sides, inks and places at the fold. Each of their 38 offers was pressed, and its price and cover warning compared. All agreed, as did the totals of the ticket's cases 1, 2 and 7.
- 30 odd ranges, 14 odd titles, a Japanese input method, a typed number left for a button, double taps, and swipes on a phone's screen.
- Images that were cut short or damaged in each of the four formats, all eight ways that a photo can be marked as turned, and sizes from 1 × 1 to 12,144 × 17,197.
- 120 plain color pages of 2894 × 4093 on A3, which saved in 80 s. With noisy images in a private window, the page ran out of room, said so and saved nothing.
- Saving while offline, Escape while saving, Undo after Remove and Start over, two tabs at once, a frozen tab, a damaged order, full storage, and the printed slip of 14 documents.

A shop's machine and other browsers weren't tried.

### Bugs

1. **A title that's only dots gives a print file with no extension** (small).
   - Input: title a document `...` or `.`, choose its images, and save the print file.
   - Right: a name that ends in `.pdf`, as every other title got, since phones and shops' machines tell a PDF by that.
   - Seen: the download is named `pdf`, and the document says "Print file saved".

### For the owner to decide

README.md allows each of these, but they could cost a user something.

1. **Blank inside covers are still charged with the switch on.** Six pages in a B4 booklet, with a blank before pages 2 and 6, are `1 6`, `_ _`, `2 5`, `4 3`. 30 copies cost ¥1,200, where the ticket's words give ¥900. The Sheets step says why. This is the question at the top of README.md.
2. **A back cover stops flat sheets from skipping, and no offer says so.** Three pages on two-sided A4, with 30 copies and the switch on, cost ¥1,200 with a back cover and ¥900 without.
3. **With a skipped side, the receipt is too low for someone who makes their own file.** Those same three pages, with no back cover, are ¥900. But the slip says to match "Page order", which is `1-3, blank`, and four sides a copy come to ¥1,200. Nothing on the slip warns of that.
4. **An image with no number goes after its numbered fellows.** `scan.png`, `scan (2).png`, `scan (3).png` and `scan (4).png` are printed in the order 2, 3, 4, 1, so the cover comes last. The Pages step shows the names, but only renaming the files changes their order.
5. **Undo doesn't bring images back.** Dropping a corrected `p5.png` on a document with 12 images puts it on page 1 and removes the rest, even if the question is closed with Escape. And after leaving out page 3 and pressing "Remove my images", Undo brings back page 3, and not the images.
6. **"Print file saved" stays after an image is edited on the disk,** so the old art could be taken to the shop. Saving again is refused with "There's no image that opens for page 4", though that image is sound and only has to be chosen again.
