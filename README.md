# linocut

Plans a reduction linocut, in which one block prints every color and more of it is carved away
before each ink. Give it a picture, the inks that can cover each other, and the thinnest ridge that
will hold. It picks the order that leaves the fewest fragile pixels, and draws a mirrored carving
guide for each printing.

## Running it

Build it with `stet build`, which writes tmp/main. Then:

    $ tmp/main example/maguey.png example/inks.txt --ridge 4 --out tmp/guides
    A block of 720 by 540 pixels, on which a ridge of 4 holds.

    stage  ink         carve    print  fragile
        1  amarillo   63,124  325,676        0
        2  grana     151,102  174,574      698
        3  verde      38,978  135,596      180
        4  añil       41,290   94,306      182
        5  negro      46,022   48,284      291
           total                         1,351

**The picture** is an indexed PNG, drawn as the print should look. Transparent pixels are bare paper.

**The list of inks** names each of the picture's colors, and says what each ink can cover. An ink
lands on every ink that was printed before it, so it has to cover them all.

    # A comment has a line to itself.
    paper #f6efdd
    ink amarillo #f2b632
    ink grana    #d1402f covers amarillo verde añil
    ink verde    #3f9a6b covers amarillo grana añil
    ink añil     #27417d covers amarillo grana verde
    ink negro    #1c1a1c covers all

**`--ridge`** is in pixels: at 300 dpi, 1 mm is about 12. A raised pixel is fragile unless it's part
of a raised square of that size.

**`--out`** names a new or empty folder, which gets plan.txt and a guide for each stage, such as
2-grana.png. Without it, the plan is only printed. A guide shows the block as you face it, and has
the picture's resolution, so it prints at the same size.

| In a guide | Means |
|-|-|
| White | Already carved away |
| Orange | Carve this away now |
| Black | Leave raised |
| Blue | Leave raised, and take care: it's fragile |

It exits with 1 if no order obeys the rules, and names the inks that conflict. It exits with 2 for
bad input, and with 3 if it can't write its output.

On four cores, ten inks that can go in any order take under a second and 190 MB on a block of 4,800
by 7,200 pixels, and about 4 seconds on one four times as large. Each further ink of that kind
doubles the time, so 15 take about 15 seconds on the smaller block. An ink whose place is fixed by
the rules adds very little.

## What's proved

These hold for every input on which the code returns an answer.

- The order has each ink once, and each can cover all those before it. The command only says that
  there's no such order when there is none.
- No such order has a lower total score. That a stage's score is its number of fragile pixels is
  only tested.
- Each ink's bit plane has just that ink's pixels, and no stage carves away a pixel of its own ink
  or of a later one.
- Carving the stages in turn from an uncut block, and printing each, gives exactly the picture, with
  the paper bare where it should be. Drawing those stages as mirrored guides is only tested.

## What's only tested

- Finding and counting fragile pixels, against a version that tries a square at every place, and the
  whole plan, against trying every order.
- Reading the PNG and the list of inks, and matching their colors.
- The guides. test/ten_inks.py carves and prints a full-size poster from them, with its own PNG
  reader, and compares the result with the picture.
- That the folder appears whole or not at all, even with a power cut, a failing disk or a second run
  at the same time.
