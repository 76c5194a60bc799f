# linocut

This command plans a reduction linocut, in which one block prints every color and more of it is
carved away before each ink. You give it a picture, a list of inks and the thinnest ridge that will
hold. It picks the order of inks that leaves the fewest fragile pixels, and draws a mirrored carving
guide for each printing.

## Planning a print

    $ stet build
    $ tmp/main example/maguey.png example/inks.txt --ridge 4 --out tmp/guides
    A block of 720 by 540 pixels, on which a ridge of 4 holds.

    stage  ink         carve    print  fragile
        1  amarillo   63,124  325,676        0
        2  grana     151,102  174,574      698
        3  verde      38,978  135,596      180
        4  añil       41,290   94,306      182
        5  negro      46,022   48,284      291
           total                         1,351

**The picture** is an indexed PNG, drawn as the print should look. Transparent pixels are bare paper.
It has to have square pixels, and no Exif tag that flips or turns it.

**The list of inks** names each of the picture's colors, and says what each ink can cover. An ink
lands on every ink that was printed before it, so it has to cover them all.

    # A comment has a line to itself.
    paper #f6efdd
    ink amarillo #f2b632
    ink grana    #d1402f covers amarillo verde añil
    ink verde    #3f9a6b covers amarillo grana añil
    ink añil     #27417d covers amarillo grana verde
    ink negro    #1c1a1c covers all

**`--ridge`** is in pixels, and at 300 dpi, 1 mm is about 12. A raised pixel is fragile unless it's
part of a raised square of that size.

**`--out`** names a new or empty folder, which gets plan.txt and a guide for each stage, such as
2-grana.png. Without it, the plan is only printed. A guide shows the block as you face it, and prints
at the same size as your picture.

| In a guide | Means |
|-|-|
| White | Already carved away |
| Orange | Carve this away now |
| Black | Leave raised |
| Blue | Leave raised, and take care: it's fragile |

The command exits with 1 if no order obeys your covering rules, and names the inks that conflict. It
exits with 2 if it refuses your input, and with 3 if it refuses the folder or can't write its output.

## Repairing and planning again

Even the best order can leave fragile pixels. `--repair thicken` widens them, and `--repair trim`
clears them away. Either one plans the repaired picture, and leaves your own file alone. `--replace`
lets the new plan take the place of an earlier one, but never of a folder that has anything else in it.

    $ tmp/main example/maguey.png example/inks.txt --ridge 4 --repair thicken --out tmp/guides --replace
    A block of 720 by 540 pixels, on which a ridge of 4 holds.

    stage  ink         carve    print  fragile
        1  amarillo   63,080  325,720        0
        2  grana     150,473  175,247        0
        3  verde      39,526  135,721        0
        4  añil       41,288   94,433        0
        5  negro      45,972   48,461        0
           total                             0

    Thickening changed 748 of 388,800 pixels.

The folder also gets repaired.png, which is the print, and changes.png, which has the changed pixels
in magenta, other ink in gray and other paper in white. They aren't mirrored, so don't carve from them.

## Limits to know about

**These could cost you a block.**

- Thickening can close narrow gaps, and trimming can remove whole lines. A repair may also change the
  order or lose an ink, so look at its two pictures before you cut.
- An orientation in XMP or another text chunk isn't noticed, though your viewer may obey it.
- An animated PNG is planned from its still picture, even if that isn't one of its frames.

**These could cost you a file, when you use `--replace`.**

- The old files are known by name alone, so marks on a guide and notes in plan.txt are lost.
- A picture in the folder stops the replacement if you name it, but is removed if you pipe it in.
- A file that's added to the folder in the last seconds of a replacement can be lost.
- On a disk that can't swap folders, such as a memory stick, a replacement that's killed can later
  bring back the older plan.
- The folder is a new one, as it is when an empty one is filled, so you have to share it again.

**These could cost you a long wait.** An ink is *free* if it can go anywhere in the order.

- Beyond 15 free inks, each one doubles the time and the memory. A search that's larger than that of
  20 is refused within seconds, but stricter covering rules allow many more inks.
- Where inks lie close together, as in a fine weave, or the ridge is over 64, every free ink
  doubles the time.
- A repair keeps about seven bytes for each pixel, or twice that to thicken for a very wide ridge.

These times are for four cores with AVX-512, and they're about half as long again without it.
bench/poster.py draws the poster.

| Picture | Pixels | Free inks | Ridge | Time | Memory |
|-|-|-|-|-|-|
| A poster | 9,600 by 14,400 | 10 | 24 | 65 ms | 26 MB |
| The same, thickened | 9,600 by 14,400 | 10 | 24 | 4 s | 940 MB |
| A poster | 4,800 by 7,200 | 10 | 65 | 0.9 s | 42 MB |
| Few inks at any place | 9,600 by 14,400 | 20 | 24 | 2 s | 300 MB |
| A weave of 12-pixel squares | 4,800 by 7,200 | 10 | 12 | 0.4 s | 30 MB |
| The same weave | 4,800 by 7,200 | 15 | 12 | 14 s | 50 MB |
| The same weave | 4,800 by 7,200 | 20 | 12 | 5 to 8 minutes | 500 MB |

With 256 inks, a search that's near the limit can take 5 s, however small the picture is.

## What's proved

These hold for every input on which the code returns an answer. They run from the picture's pixels,
once they're read, to each guide's lines, before they're compressed. The numbers are those of the
rules in NOTES.md, which also has the fine print.

- **The picture (17).** Each pixel gets the listed ink of its color, or is bare if that's paper. No
  picture is read if its resolution is over 1% from square, and no other is refused for that.
- **Carving and printing (1, 2, 6).** No guide carves away a pixel that a later ink needs. Each is
  mirrored, and starts from what the one before it left. Printing them in order gives the picture.
- **The order (3, 4, 9).** It has each ink once, obeys the covering rules, and has the fewest fragile
  pixels of any that does. You're only told that there's no order when there is none, and a search is
  refused as too large exactly when it's over the limit of 1,048,576 sets of inks.
- **Fragile pixels (5).** A pixel is counted, and marked in a guide, exactly when it's fragile.
- **Saving (10, 18 and part of 7).** Files are only written by one call to Stet's library, which is
  asked to save the folder whole or not at all. They're made from the plan that was chosen. That call
  never succeeds on your working folder, and refused input saves nothing and prints no table.
- **Replacing (19 and parts of 14 and 16).** That call is only asked to replace a full folder if you
  gave `--replace`, it held an earlier plan when it was read, and your picture's path doesn't lead
  into it. Such a folder has only plan.txt and ordinary .png files, and how its accents are stored
  makes no difference.
- **Repairs (12 and part of 11).** Trimming only changes pixels that were fragile, and thickening
  leaves each inked pixel with its own ink or a later one. The plan that's saved prints the repaired
  picture. A repair is refused as too small exactly when the ridge exceeds the width or height.

The proofs take the claims of Stet's own libraries as given, and don't show that the command ends or
never panics. Some things are checked on every run instead: that the picture is read whole and in
order, that every set of inks which the search needs was scored, and that a repair fits in 256 colors
and leaves no fragile pixel (11).

## What's only tested

- Reading is only tested. That covers the PNG and its Exif orientation (8), the list of inks and what
  `covers` means, leaving out unused inks, and that no good picture is refused.
- So is writing: the table's text and its `carve` and `print` columns, and each picture's name,
  compression, size, colors and resolution. Tests carve and print from the saved guides, as you would.
- Tests check which order wins a tie, which inks are named if there's no order, and the speed.
- For a repair, they check which pixels change and to what, and the report and the two pictures. They
  also check that it keeps your covering rules, is refused if it leaves no ink, needs no second repair
  (13) and leaves your file unchanged (14).
- For a folder, they check that it's saved whole or not at all (7), even with a power cut, a failing
  disk or a second run. They also check how an old folder is read, which guides its table names, that
  an earlier plan does get replaced, byte for byte (15), and the other refusals and their order.

## The code

src/main.stet is the command, and each folder beside it has one job.

| Folder | Its job | Start with |
|-|-|-|
| png | Reads and writes PNG files | decode.stet |
| picture | Packs the picture into tiles of bit planes | picture.stet |
| planning | Reads the inks, and chooses their order | plan.stet |
| scoring | Counts the fragile pixels of each set of inks | block.stet, which defines them |
| guides | Draws the guides | drawing.stet, which defines them |
| repair | Thickens and trims | repair.stet |
| saving | Saves a folder, or refuses to | folder.stet |
| end_to_end | Tests the whole command on a simulated machine | planning.tests |

A folder's lemmas are in its proofs/, and the slow models that tests compare with are its
plain_*.tests. The scripts in test/ try the built program, and those in bench/ time it. To check a
change, run `stet prove --thorough` and `stet test --thorough --scripts`.
