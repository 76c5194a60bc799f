# linocut

Plans a reduction linocut, in which one block prints every color and more of it is carved away
before each ink. Give it a picture, the inks that can cover each other, and the thinnest ridge that
will hold. It picks the order that leaves the fewest fragile pixels, and draws a mirrored carving
guide for each printing.

## Running it

Build it with `stet build`, which writes tmp/main. Then:

    $ tmp/main example/maguey.png example/inks.txt --ridge 4 --out tmp/guides
    A block of 720 by 540 pixels, on which a ridge of 4 holds.

    stage  ink         carve    print  fragile
        1  amarillo   63,124  325,676        0
        2  grana     151,102  174,574      698
        3  verde      38,978  135,596      180
        4  añil       41,290   94,306      182
        5  negro      46,022   48,284      291
           total                         1,351

**The picture** is an indexed PNG, drawn as the print should look. Transparent pixels are bare paper.
An animated PNG is planned from its still picture, even if that isn't one of its frames.

It's refused if its Exif orientation is 2 to 8, since your viewer may flip or turn it: save it the
right way up, without the tag. Only the Exif chunk (eXIf) is looked at, and not an orientation in XMP
or another text chunk.

Next, it's refused if its pixels aren't square, since a ridge would then be thinner one way than the
other. That's when one number of its resolution (pHYs) is over 1% above the other, whatever the unit.
If it has no resolution, or either number is 0, its pixels are taken to be square.

**The list of inks** names each of the picture's colors, and says what each ink can cover. An ink
lands on every ink that was printed before it, so it has to cover them all.

    # A comment has a line to itself.
    paper #f6efdd
    ink amarillo #f2b632
    ink grana    #d1402f covers amarillo verde añil
    ink verde    #3f9a6b covers amarillo grana añil
    ink añil     #27417d covers amarillo grana verde
    ink negro    #1c1a1c covers all

A name may have letters, digits, apostrophes, `-` and `_`. `kua'a` and `kua’a` are the same ink.

**`--ridge`** is in pixels: at 300 dpi, 1 mm is about 12. A raised pixel is fragile unless it's part
of a raised square of that size.

**`--out`** names a new or empty folder, which gets plan.txt and a guide for each stage, such as
2-grana.png. Without it, the plan is only printed. A guide shows the block as you face it, and has
the picture's resolution, so it prints at the same size. An empty folder is replaced by a new one, so
its sharing has to be set again.

| In a guide | Means |
|-|-|
| White | Already carved away |
| Orange | Carve this away now |
| Black | Leave raised |
| Blue | Leave raised, and take care: it's fragile |

It exits with 1 if no order obeys the rules, however many inks there are, and names the inks that
conflict. It exits with 2 for bad input or a search that's too large, and with 3 if it can't write
its output. If it's the table that can't be printed, the guides have already been saved.

**The search's limit** is 1,048,576 sets of inks, which is what 20 inks in any order give. It counts
each different set that can be left to print along a legal order, with the full set and the empty
one, and only the inks that the picture uses. So stricter rules allow more inks: three families of
ten, in which each ink covers its own family and the earlier ones, have just 3,070 sets.

## Repairing

Even the best order can leave fragile pixels. `--repair` redraws them, and plans the repaired picture
instead. Your own file is never altered.

    $ tmp/main example/maguey.png example/inks.txt --ridge 4 --repair thicken --out tmp/repair
    A block of 720 by 540 pixels, on which a ridge of 4 holds.

    stage  ink         carve    print  fragile
        1  amarillo   63,080  325,720        0
        2  grana     150,473  175,247        0
        3  verde      39,526  135,721        0
        4  añil       41,288   94,433        0
        5  negro      45,972   48,461        0
           total                             0

    Thickening changed 748 of 388,800 pixels.

- `thicken` keeps your lines. Around each fragile pixel, it raises the square that already has the
  most raised pixels. **Thickening can close narrow gaps.**
- `trim` clears specks and whiskers. Each fragile pixel takes the ink of the stage before, or becomes
  bare paper. **Trimming can remove whole lines.**

The order may change, and any ink that has no pixels left is named as no longer printed. So before
you cut, look at the two pictures that `--out` adds to the folder. They aren't mirrored.

- **repaired.png** is the print. Bare paper has the first listed paper color, or is transparent if
  none is listed.
- **changes.png** has changed pixels in magenta, other ink in gray and other bare paper in white.

It exits with 2 if the ridge exceeds the block's width or height, if trimming leaves no ink, or if the
repaired picture needs too large a search.

## Planning again

`--replace` lets `--out` name the folder of an earlier plan. The old files go, and the folder ends up
with just what a new one would have got. As with an empty folder, its sharing has to be set again.

    $ tmp/main example/maguey.png example/inks.txt --ridge 6 --out tmp/guides --replace

A folder holds an earlier plan if its plan.txt begins with `A block of`, and everything in it is an
ordinary file: plan.txt, repaired.png, changes.png, or the guide of a stage in that plan.txt's table.
Some of the pictures may be missing. **They're known by name alone, so marks that you added to a guide
are lost.** So are notes in plan.txt.

One byte-order mark at the start of plan.txt is ignored. An accented letter is the same however it's
stored, in a guide's name or in the table, but case and the accents themselves count.

Any other folder that has something in it, even a hidden file, is left as it was. The command exits
with 3, and names what's wrong. It also exits with 3 if the picture that you're planning is in the
folder, so to plan repaired.png into its own folder, copy it out first. A picture may come through
any pipe, such as `<(…)`.

The folder that you're working in is never replaced, even if it's empty. The command exits with 3, and
tells you to run it from outside.

Replacing has these limits:

- **A picture that's piped from the old folder isn't protected,** and is removed with it.
- **A file that's added during a replacement can be lost.** That risk lasts while the new guides are
  flushed, which takes seconds on a slow disk.
- A folder that's another user's, or shared with another group, can't be replaced.
- On a disk that can't swap folders, such as a memory stick, a killed replacement can later bring back
  the older plan.

## Speed

These are for a poster in ten inks that can go in any order, with its guides saved, on four cores
with AVX-512. Without AVX-512 it takes about half as long again.

| Pixels | Ridge | Time | Memory |
|-|-|-|-|
| 9,600 by 14,400 | 24 | 65 ms | 26 MB |
| 4,800 by 7,200 | 6 to 18 | 32 ms | 15 MB |
| 4,800 by 7,200 | 65 | 0.9 s | 42 MB |

The picture is kept in tiles of 64 by 64 pixels, and each tile only scores the few inks that are
near it. So the time mostly depends on how many edges there are, and that poster in 15 free inks takes
only about twice as long as in ten. Beyond that, each free ink doubles the time and the memory, however
small the picture is: 20 take about 2 s and 230 to 300 MB, so long as only a few meet at any place.
Strict inks cost little, so 19 free and 5 strict take about 1 s. With 256 inks, a search that's near
the limit can take 5 s, and one that's over it is refused in 3 or 4 s at worst.

**Inks that lie close together cost far more,** since each free ink that's near a tile doubles that
tile's time. These are for a weave of 12-pixel squares, 4,800 by 7,200, with `--ridge 12`. Pixel (x, y)
has ink `(x // 12 + 5 * (y // 12)) % N`, so every ink is near every tile.

| Free inks | Time | Memory |
|-|-|-|
| 10 | 0.4 s | 30 MB |
| 15 | 14 s | 50 MB |
| 20 | 5 to 8 minutes | 500 MB |

A ridge of over 64 is scored another way, in which every free ink doubles the time. A picture of
fewer than 64 rows costs about as much as one of 64.

A repair plans twice, and keeps about seven bytes for each pixel, or twice that to thicken for a very
wide ridge.

| Pixels | Ridge | Thicken | Trim | Memory |
|-|-|-|-|-|
| 4,800 by 7,200, with 4 million fragile | 12 | 0.8 s | 0.4 s | 250 MB |
| 9,600 by 14,400 | 24 | 4 s | 0.6 s | 940 MB |
| 4,800 by 7,200 | 4,800 | 6 s | refused in 2 s | 480 MB |

bench/poster.py draws those posters, and bench/compare.py times builds on them. The one with 4 million
fragile pixels is test/ten_inks.py's.

## What's proved

These hold for every input on which the code returns an answer, at any ridge. They run from the
picture's pixels, once they're read from its PNG, to each guide's lines, before they're compressed.
The numbers are those of the rules in NOTES.md.

- **The picture.** Each pixel gets a listed ink of exactly its color, or is bare if its color is
  paper. Nothing beyond the block's edges gets ink. (band.stet, picture.stet, design.stet)
- **Square pixels (17).** A picture is never read if its resolution is over 1% from square, and no
  other is refused for that. Splitting the file into its chunks is only tested. (png/decode.stet)
- **Carving (1).** A guide never shows a pixel as carved, now or earlier, if its own ink or a later
  one needs it. The first guide starts from the whole block, and each of the others from just what
  the one before it left raised. (drawing.stet)
- **Printing (2).** Printing what each guide leaves raised, in the plan's order, gives every pixel
  the picture's ink, and leaves the paper bare. (plan.stet, stages.stet)
- **The order (3, 4).** It has each of the picture's inks once, and each can cover all those before
  it. No other such order has fewer fragile pixels, added up over its stages. You're only told that
  there's no such order when there is none. (plan.stet)
- **The limit (9).** A search is refused as too large exactly when legal orders pass through more
  than 1,048,576 sets. (covering.stet, plan.stet)
- **Fragile pixels (5).** A pixel is counted for the table, and marked in a guide, exactly when it's
  raised and isn't part of a raised square of the ridge's size. (block.stet, plan.stet)
- **Mirroring (6).** Each guide shows every pixel as it is at that stage, with left and right
  swapped. (drawing.stet, guide.stet)
- **Saving (part of 7).** Files are only written through one call to Stet's library, which is asked
  to save the folder whole or not at all, even in a power cut. The saved guides and table are made
  from the plan that was chosen, for the ridge that you asked for. (main.stet, folder.stet)
- **Replacing (parts of 14 and 16).** That call is only asked to replace a folder that has something
  in it if you gave `--replace`, the folder held an earlier plan when it was read, and your picture's
  path doesn't lead into it. (main.stet, folder.stet)
- **The working folder (18).** A save only goes through if the system has said that its folder isn't
  the one that you're working in. (folder.stet)
- **Knowing an earlier plan.** A folder is judged by the rule under "Planning again". Whatever its
  plan.txt says, it only passes if everything else in it is an ordinary .png file. How its accents
  are stored makes no difference (19). Reading the folder, and which guides its table names, are only
  tested. (contents.stet)
- **Refusals (10).** When a picture, a list of inks or a search is refused, no folder has been
  saved and no table printed. (main.stet)
- **Repairs (12).** Trimming only changes pixels that were fragile at some stage of your picture's
  order. Thickening leaves each inked pixel with its own ink or a later one, but that it stays near
  the fragile pixels is only tested. A repair is refused as too small exactly when the ridge exceeds
  the width or height. (relief.stet, thicken.stet, repair.stet)
- **A repair's plan (part of 11).** The plan that's saved with a repair prints the repaired picture's
  colors. It has to obey your covering rules too, but it isn't proved that the repair hands them on
  unchanged. (repair.stet, main.stet)

block.stet and drawing.stet say what a fragile pixel and a guide are, so read those first. The lemmas
are in each folder's proofs/. The proofs take the claims of Stet's own libraries as given, and don't show that
the command ends, or that it never panics.

## What's checked as it runs

- That the PNG reader hands over each band of the picture once, and in order.
- That every set of inks that a legal order passes through was listed and scored.
- That a repaired plan has no fragile pixel (11), before it's printed or saved.

## What's only tested

- Reading the PNG, against a plain reader, as far as the rows that it passes on to be packed, and
  which files are refused as damaged.
- That a picture is refused just if its Exif orientation flips or turns it (8), on generated Exif
  data that's cut off at every byte.
- Reading the list of inks, and what its `covers` means. Leaving out the inks that aren't used, and
  that no good picture is refused.
- Which order wins a tie, against trying every order, and the inks that are named if there's none.
- That a search which is too large is refused within seconds (test/many_inks.py), and that strict
  inks don't slow one down (test/strict_inks.py).
- Compressing a guide's lines, and its PNG's size, colors and resolution.
- That each guide is written, under its own stage's name, and the table's text, with its `carve` and
  `print` columns. A test follows the folder as an artist would, and compares the print with the
  picture. test/ten_inks.py does that for a full-size poster, with its own PNG reader.
- Which squares thickening picks, and which ink each repaired pixel gets, against repairing a pixel at
  a time. The count of changes, the inks that are lost, changes.png and the color of bare paper.
- Writing repaired.png, and that planning it gives the same table and guides, and repairing it changes
  nothing (13). test/ten_inks.py prints each repair of its poster from the guides, and times it.
- The refusals of a repair that leaves no ink, and that your file is unchanged (14).
- That the folder appears, or is replaced, whole or not at all, even with a power cut, a failing disk
  or a second run at the same time.
- That an earlier plan does get replaced, by a new folder's files, byte for byte (15). Telling links,
  pipes and folders from ordinary files (test/replace.py), which guides a plan.txt's table names, and
  that a file which is added while the guides are being written is kept.
- That a picture from any pipe replaces a plan, and that other refusals come before the working
  folder's (test/replace.py).
- Which spellings of `--out` are refused (test/output_folders.py).

## The code

src/main.stet is the command, and each folder beside it has one job.

| Folder | Its job | Start with |
|-|-|-|
| png | Reads and writes PNG files | decode.stet |
| picture | Packs the picture into tiles of bit planes | picture.stet |
| planning | Reads the inks, and chooses their order | plan.stet |
| scoring | Counts the fragile pixels of each set of inks | block.stet, which defines them |
| guides | Draws the guides | drawing.stet, which defines them |
| repair | Thickens and trims | repair.stet |
| saving | Saves a folder, or refuses to | folder.stet |
| end_to_end | Tests the whole command on a simulated machine | planning.tests |

A folder's lemmas are in its proofs/, and the slow models that tests compare with are its
plain_*.tests. The scripts in test/ try the built program, and those in bench/ time it. To check a
change, run `stet prove --thorough` and `stet test --thorough --scripts`.
