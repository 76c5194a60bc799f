# Notes

## Rules that must always hold
1. Nothing that I carve away is needed by a later ink.
2. Printing the stages in order gives my picture exactly, and leaves the paper bare where it's bare.
3. Each ink is printed once, and never over an ink that it can't cover. I'm only told that there's
   no such order when there is none.
4. No order that obeys my covering rules has fewer fragile pixels than the one that I'm given.
5. A pixel is called fragile exactly when it's on a ridge that's thinner than I said would hold.
6. Each guide is the mirror image of its printing, so the print comes out the right way round.
7. A folder of guides holds one whole plan, and never part of one or a mix of two.
8. I never get guides for a picture whose Exif orientation flips or turns it.
9. A search is refused as too large exactly when legal orders can leave more than 1,048,576 sets of
   inks to print, and I'm never given a worse order instead.
10. A refusal of my input prints no plan and writes nothing.
11. A repaired plan has no fragile pixel at any stage, and printing its guides gives repaired.png
    exactly. The rules above hold for the repaired picture.
12. Trimming changes only pixels that were fragile, and thickening never gives a pixel an earlier ink
    or bares it, both judged by my original picture's order.
13. Planning repaired.png with the same inks and ridge gives the same table and guides, and repairing
    it again changes nothing.
14. My own picture's file is never altered, so `--replace` refuses a folder that holds it.
15. After a replacement, the folder has exactly the files, byte for byte, that a new folder would
    have got.
16. A folder that has anything in it is only replaced if I gave `--replace` and it holds an earlier
    plan.
17. I never get guides for a picture whose pixels are over 1% from square.
18. The folder that I'm working in is never replaced.
19. How an accent is stored never decides whether a folder is replaced.

## Other rules

### The picture
- A picture is refused if it uses a color that isn't listed, has a partly transparent pixel that
  isn't paper, or is all paper.
- A PNG is refused as damaged if any chunk's checksum is wrong, or if viewers could disagree about
  it: its header, palette or transparency is repeated, out of place or the wrong size, its resolution
  is repeated or the wrong size, or it has a critical chunk of an unknown kind.
- An Exif orientation only counts if it's the picture's own, and not its thumbnail's, and is an
  integer of up to four bytes that can be reached. It still counts if the rest of the data is cut
  off, or has a JPEG's `Exif` label.

### The list of inks
- Inks are matched with the picture by their exact color, and not by their place in its palette.
  Several colors may be listed as paper, but no color may be listed twice.
- Covering isn't passed along: if black covers red and red covers yellow, black must still be said to
  cover yellow. Any ink can go on bare paper. An ink that the picture doesn't use isn't printed, and
  needn't be covered.
- A name can't be `all`. Its letters, marks and digits may be of any script, even invisible ones such
  as variation selectors, but the joiners of Persian and Sinhala are refused. Case and accents count.
  Tables, messages and files' names always have `'` as `’`, and `ñ` as one character, and two names
  that only differ in those ways are the same.

### The plan
- A ridge's square has to be wholly on the block. Lone dots and sharp tips are fragile, and a ridge
  at 45 degrees has to be about 1.4 times as thick as an upright one.
- A fragile pixel counts once for each printing. If orders tie, the ink that's listed first goes
  first, and so on at each stage. A plan that has fragile pixels still exits with 0.

### Repairs
- A repair takes the stages of my picture's own order from last to first, each on the picture as
  repaired so far.
- Thickening picks all of a stage's squares before it raises any. Ties go to the topmost square and
  then the leftmost, as the print looks.
- A pixel counts as changed once, if it ends up with another ink than I drew, or gains or loses ink.
  Bare paper that only takes another paper color in repaired.png doesn't count.
- Losing an ink can free those that had to go before it and after it, so a repaired picture's search
  can be too large when my own picture's wasn't.
- A picture of 256 inks can be repaired.

### Folders
- These are refused with exit code 3, with or without `--replace`:
  - an `--out` whose parent doesn't exist, or that another run is saving to;
  - as already there, a link to a folder, another user's empty folder, or any folder that's named with
    a last `.` or `..`, even with a slash after it.
- `--replace` refuses another user's plan with "it belongs to another user", and one whose folder
  gives another group rights of its own with "access is denied".
- A plan.txt's table runs from its headings to its total, so notes around it don't name guides. A
  guide's name has to be spelled as it was saved: in a plan of ten stages, 01-rojo.png belongs, and
  1-rojo.png doesn't. A guide that's there twice, with its accent stored in two ways, is removed twice.
- If a folder isn't an earlier plan, the message names plan.txt if that's missing or wrong, and
  otherwise the first entry that doesn't belong, in order of their characters' codes.
- A run that's killed as it saves may leave a hidden .partial-tree-of-FOLDER, which the next save to
  that folder removes. On a disk that can't swap two folders, a replacement that's killed or fails may
  leave the earlier plan in there, and the next save puts it back.

### Which refusal comes first
- The order is the command line (such as `--replace` without `--out`, which exits with 2), the list
  of inks, the picture, its search, the repair and then the folder. A repair's "too small" comes
  before its "nothing to print". Of the folder's, "run it from outside" is the last.
