# Notes

## Open questions about the spec
- **Should `--replace` remove the very picture that I'm planning,** as in
  `linocut g/repaired.png inks.txt --ridge 4 --out g --replace`? It doesn't, because of rule 14. That
  run exits with 3, and tells me to copy the picture out of the folder first.

## Rules that must always hold
1. Nothing that I carve away is needed by a later ink.
2. Printing the stages in order gives my picture exactly, and leaves the paper bare where it's bare.
3. Each ink is printed once, and never over an ink that it can't cover. I'm only told that there's
   no such order when there is none.
4. No order that obeys my covering rules has fewer fragile pixels than the one that I'm given.
5. A pixel is called fragile exactly when it's on a ridge that's thinner than I said would hold.
6. Each guide is the mirror image of its printing, so the print comes out the right way round.
7. A folder of guides holds one whole plan, and never part of one or a mix of two.
8. I never get guides for a picture whose Exif orientation flips or turns it.
9. A search is refused as too large exactly when legal orders can leave more than 1,048,576 sets of
   inks to print, and I'm never given a worse order instead.
10. A refusal of my input prints no plan and writes nothing.
11. A repaired plan has no fragile pixel at any stage, and printing its guides gives repaired.png
    exactly. The rules above hold for the repaired picture.
12. Trimming changes only pixels that were fragile, and thickening never gives a pixel an earlier ink
    or bares it, both judged by my original picture's order.
13. Planning repaired.png with the same inks and ridge gives the same table and guides, and repairing
    it again changes nothing.
14. My own picture's file is never altered.
15. After a replacement, the folder has exactly the files, byte for byte, that a new folder would
    have got.
16. A folder that has anything in it is only replaced if I gave `--replace` and it holds an earlier
    plan.
17. I never get guides for a picture whose pixels are over 1% from square.
18. The folder that I'm working in is never replaced.
19. How an accent is stored never decides whether a folder is replaced.

## Other rules
- An ink has to cover every earlier ink, and not just the one before it. Covering isn't passed
  along: if black covers red and red covers yellow, black must still be said to cover yellow.
- A fragile pixel counts once for each printing, so an order's score is the sum of its stages'.
- Thinness is judged by the square. With a ridge of N, a raised pixel is fragile unless it's part of
  an N by N square that's all raised and all on the block. So lone dots and sharp tips are fragile
  too, and a ridge at 45 degrees has to be about 1.4 times as thick as an upright one.
- If orders tie, the ink that's listed first goes first, and so on at each stage.
- An ink that the picture doesn't use isn't printed, and no other ink has to cover it.
- Inks are matched with the picture by their exact color, and not by their place in its palette.
  Several colors may be listed as paper, but no color may be listed twice.
- A picture is refused if it uses a color that isn't listed, has a partly transparent pixel that
  isn't paper, or is all paper.
- A PNG is refused as damaged if viewers could disagree about it: its header, palette or
  transparency is repeated, out of place or the wrong size, its resolution is repeated or the wrong
  size, or it has a critical chunk of an unknown kind.
- A picture is planned as it's stored if its orientation is 1, absent, out of range or unreadable,
  or if only its thumbnail has one. An orientation counts as readable if it's an integer of up to
  four bytes that can be reached, even if the rest of the Exif data is cut off, or it still has a
  JPEG's `Exif` label. An Exif chunk with a wrong checksum makes the file damaged, as any chunk does.
- Any ink can be printed on bare paper.
- An ink's name may have the letters, marks and digits of any script, apostrophes, `-` and `_`, and
  can't be `all`. Other punctuation is refused, and so are the invisible joiners of Persian and
  Sinhala. Case and accents count, so `Rojo` isn't `rojo`. But `ñ` is the same whether it's stored
  as one character or two, and the plan and the guides' names have it as one.
- Invisible characters that Unicode counts as marks or letters, such as variation selectors and the
  Hangul filler, are allowed in a name. So two inks can have names that look the same.
- `'` and `’` are the same character in a name. The table, the messages and the guides' names have
  it as `’`.
- Without `--repair`, fragile pixels are only reported, and a plan that has some still exits with 0.
- A repair takes the stages of my picture's own order from last to first, each on the picture as
  repaired so far.
- In thickening, a fragile pixel picks the square with the most raised pixels, among those that
  contain it and are wholly on the block. Ties go to the topmost and then the leftmost, as the print
  looks. All of a stage's squares are picked before any is raised.
- A pixel counts as changed once, if it ends up with another ink than I drew, or gains or loses ink.
  Bare paper that only takes another paper color in repaired.png doesn't count.
- My picture's own refusals come before a repair's, so rules that allow no order exit with 1 even if
  the block is too small. Then come "too small", "nothing to print" and "256 colors", in that order.
- A repair that loses an ink can free the inks that had to go before it and after it. If that puts
  the repaired picture's search over the limit, it's refused like any other.
- Bare paper only counts towards a repair's 256 colors if some is bare, so a picture of 256 inks can
  be repaired.
- The folder above `--out` has to exist.
- `--replace` without `--out` exits with 2 before any file is read. Bad input and "no order" come
  before any complaint about the folder.
- If a folder isn't an earlier plan, the message names plan.txt if that's missing or wrong, and
  otherwise the first entry that doesn't belong. Names go in order of their characters' codes, so
  `.hidden` is before `10.png`, which is before `2.png`, `Z` and `a`.
- A plan.txt's table runs from its headings to its total, so notes that I add around it don't name
  guides. A guide's name has to be spelled as it was saved: in a plan of ten stages, 01-rojo.png
  belongs, and 1-rojo.png and 01-Rojo.png don't.
- If a folder has a guide twice, with its accent stored in two ways, both belong and both are removed.
- An `--out` whose last name is `.` or `..`, with or without a slash after it, is refused as already
  there if it names a folder, even an empty one. So is a link to a folder. `--replace` changes neither.
- A run that's killed as it saves may leave a hidden .partial-tree-of-FOLDER, which the next save to
  that folder removes. On a disk that can't swap two folders, such as a memory stick, a replacement
  that's killed or fails may leave the earlier plan in there, and the next save puts it back.
- A run exits with 3 if another is saving to the same folder.
- Another user's plan is refused with "it belongs to another user", and their empty folder as already
  there. A plan whose folder gives another group rights of its own is refused with "access is denied".
  Each exits with 3, and the folder is left as it was.
- Every other refusal comes before "run it from outside".
