# Notes

## Rules that must always hold
1. Nothing that I carve away is needed by a later ink.
2. Printing the stages in order gives my picture exactly, and leaves the paper bare where it's bare.
3. Each ink is printed once, and never over an ink that it can't cover. I'm only told that there's
   no such order when there is none.
4. No order that obeys my covering rules has fewer fragile pixels than the one that I'm given.
5. A pixel is called fragile exactly when it's on a ridge that's thinner than I said would hold.
6. Each guide is the mirror image of its printing, so the print comes out the right way round.
7. A folder of guides holds one whole plan, and never part of one or a mix of two.
8. I never get guides for a picture whose Exif orientation flips or turns it.
9. A search is refused as too large exactly when legal orders can leave more than 1,048,576 sets of
   inks to print, and I'm never given a worse order instead.
10. A refusal of my input prints no plan and writes nothing.
11. A repaired plan has no fragile pixel at any stage, and printing its guides gives repaired.png
    exactly. The rules above hold for the repaired picture.
12. Trimming changes only pixels that were fragile, and thickening never gives a pixel an earlier ink
    or bares it, both judged by my original picture's order.
13. Planning repaired.png with the same inks and ridge gives the same table and guides, and repairing
    it again changes nothing.
14. My own picture's file is never altered, so `--replace` refuses a folder that holds it.
15. After a replacement, the folder has exactly the files, byte for byte, that a new folder would
    have got.
16. A folder that has anything in it is only replaced if I gave `--replace` and it holds an earlier
    plan.
17. I never get guides for a picture whose pixels are over 1% from square.
18. The folder that I'm working in is never replaced.
19. How an accent is stored never decides whether a folder is replaced.

## Other rules

### The picture
- A picture is refused if it uses a color that isn't listed, has a partly transparent pixel that
  isn't paper, or is all paper.
- A PNG is refused as damaged if any chunk's checksum is wrong, or if viewers could disagree about
  it: its header, palette or transparency is repeated, out of place or the wrong size, its resolution
  is repeated or the wrong size, or it has a critical chunk of an unknown kind.
- An Exif orientation flips or turns a picture if it's 2 to 8. It has to be the picture's own, not its
  thumbnail's, and an integer of up to four bytes that can be reached, but the rest of the data may be
  cut off, or have a JPEG's `Exif` label.
- Pixels aren't square if one number of the resolution (pHYs) is over 1% above the other, in any unit.
  They're taken to be square if there's no resolution, or either number is 0.
- The picture may come through any pipe, such as `<(…)`.

### The list of inks
- Inks are matched with the picture by their exact color, and not by their place in its palette.
  Several colors may be listed as paper, but no color may be listed twice.
- Covering isn't passed along: if black covers red and red covers yellow, black must still be said to
  cover yellow. Any ink can go on bare paper. An ink that the picture doesn't use isn't printed, and
  needn't be covered.
- A name may have apostrophes, `-`, `_` and the letters, marks and digits of any script, even invisible
  ones, but not the joiners of Persian and Sinhala. It can't be `all`. Case and accents count. Tables,
  messages and files' names always have `'` as `’`, and `ñ` as one character, and two names that only
  differ in those ways are the same.

### The plan
- A ridge's square has to be wholly on the block. Lone dots and sharp tips are fragile, and a ridge
  at 45 degrees has to be about 1.4 times as thick as an upright one.
- A fragile pixel counts once for each printing. If orders tie, the ink that's listed first goes
  first, and so on at each stage. A plan that has fragile pixels still exits with 0.
- The search's limit counts the full set and the empty one, and only the inks that the picture uses.
  Rules that allow no order exit with 1, however many inks there are.

### Repairs
- A repair takes the stages of my picture's own order from last to first, each on the picture as
  repaired so far.
- Around each fragile pixel, thickening raises the square that has the most raised pixels. Ties go to
  the topmost and then the leftmost, as the print looks. All of a stage's squares are picked first.
- Trimming gives each fragile pixel the ink of the stage before, or makes it bare paper.
- Bare paper in repaired.png has the first listed paper color, or is transparent if none is listed.
- A pixel counts as changed once, if it ends up with another ink than I drew, or gains or loses ink.
  Taking another paper color doesn't count. An ink that's lost is named as no longer printed.
- A repair exits with 2 if the ridge exceeds the block's width or height, or else if it leaves no ink,
  or else if its search is too large, as it can be when a lost ink frees others. A picture of 256 inks
  can be repaired.

### Folders
- A folder holds an earlier plan if its plan.txt begins with `A block of`, after at most one byte-order
  mark, and everything in it, even what's hidden, is an ordinary file: plan.txt, repaired.png,
  changes.png or the guide of a stage in that plan.txt's table. Some pictures may be missing.
- That table runs from its headings to its total, so notes around it name no guides. A guide's name
  has to be spelled as it was saved, so in a plan of ten stages, 01-rojo.png belongs, and 1-rojo.png
  and 01-Rojo.png don't. If it's there twice, with its accent stored in two ways, both are removed.
- These are left as they were, with exit code 3, even with `--replace`:
  - a folder whose parent doesn't exist, or that another run is saving to;
  - a link to a folder, another user's empty folder, or any folder that's named with a last `.` or
    `..`, even with a slash after it ("it's already there");
  - another user's plan ("it belongs to another user"), or one whose folder gives another group rights
    of its own ("access is denied");
  - the folder that I'm working in, even if it's empty ("run it from outside").
- If a folder isn't an earlier plan, the message names plan.txt if that's missing or wrong, and
  otherwise the first entry that doesn't belong, in order of their characters' codes.
- If the table can't be printed, the run exits with 3, but the guides have already been saved.
- A run that's killed as it saves may leave a hidden .partial-tree-of-FOLDER, which the next save to
  that folder removes. On a disk that can't swap two folders, a replacement that's killed or fails may
  leave the earlier plan in there, and the next save puts it back.

### Which refusal comes first
- The order is the command line (such as `--replace` without `--out`, which exits with 2), the list
  of inks, the picture, its search, the repair and then the folder. The picture's orientation comes
  before the shape of its pixels, and "run it from outside" comes last of all.
