# linocut

Plans a reduction linocut, in which one block prints every color and more of it is carved away
before each ink. Give it a picture, the inks that can cover each other, and the thinnest ridge that
will hold. It picks the order that leaves the fewest fragile pixels, and draws a mirrored carving
guide for each printing.

## Running it

Build it with `stet build`, which writes tmp/main. Then:

    $ tmp/main example/maguey.png example/inks.txt --ridge 4 --out tmp/guides
    A block of 720 by 540 pixels, on which a ridge of 4 holds.

    stage  ink         carve    print  fragile
        1  amarillo   63,124  325,676        0
        2  grana     151,102  174,574      698
        3  verde      38,978  135,596      180
        4  añil       41,290   94,306      182
        5  negro      46,022   48,284      291
           total                         1,351

**The picture** is an indexed PNG, drawn as the print should look. Transparent pixels are bare paper.

**The list of inks** names each of the picture's colors, and says what each ink can cover. An ink
lands on every ink that was printed before it, so it has to cover them all.

    # A comment has a line to itself.
    paper #f6efdd
    ink amarillo #f2b632
    ink grana    #d1402f covers amarillo verde añil
    ink verde    #3f9a6b covers amarillo grana añil
    ink añil     #27417d covers amarillo grana verde
    ink negro    #1c1a1c covers all

**`--ridge`** is in pixels: at 300 dpi, 1 mm is about 12. A raised pixel is fragile unless it's part
of a raised square of that size.

**`--out`** names a new or empty folder, which gets plan.txt and a guide for each stage, such as
2-grana.png. Without it, the plan is only printed. A guide shows the block as you face it, and has
the picture's resolution, so it prints at the same size.

| In a guide | Means |
|-|-|
| White | Already carved away |
| Orange | Carve this away now |
| Black | Leave raised |
| Blue | Leave raised, and take care: it's fragile |

It exits with 1 if no order obeys the rules, and names the inks that conflict. It exits with 2 for
bad input, and with 3 if it can't write its output.

## Speed

These are for a poster in ten inks that can go in any order, with its guides saved, on four cores
with AVX-512. Without AVX-512 it takes about half as long again.

| Pixels | Ridge | Time | Memory |
|-|-|-|-|
| 9,600 by 14,400 | 24 | 65 ms | 26 MB |
| 4,800 by 7,200 | 6 to 18 | 32 ms | 15 MB |
| 4,800 by 7,200 | 65 | 0.9 s | 42 MB |

The picture is kept in tiles of 64 by 64 pixels, and each tile only scores the few inks that are
near it. So the time mostly depends on how many edges there are, and 15 free inks take only about
twice as long as ten. A ridge of over 64 is scored another way, in which each further free ink
doubles the time. A picture of fewer than 64 rows costs about as much as one of 64.

bench/poster.py draws those posters, and bench/compare.py times builds on them.

## What's proved

These hold for every input on which the code returns an answer.

- The order has each ink once, and each can cover all those before it. The command only says that
  there's no such order when there is none.
- No such order has a lower total score. That a stage's score is its number of fragile pixels is
  only tested.
- No stage carves away a pixel that its tile gives to that stage's ink or to a later one.
- Carving the stages in turn from an uncut tile, and printing each, gives every pixel the ink that
  the tile has there, or leaves it bare if that's paper. Packing the picture into those tiles, and
  drawing the stages as mirrored guides, are only tested.

## What's only tested

- Finding and counting fragile pixels, against a version that tries a square at every place, and the
  whole plan, against trying every order.
- Reading the PNG, against a plain reader, and packing its pixels into tiles.
- Reading the list of inks, and matching their colors.
- The guides. test/ten_inks.py carves and prints a full-size poster from them, with its own PNG
  reader, and compares the result with the picture.
- That the folder appears whole or not at all, even with a power cut, a failing disk or a second run
  at the same time.
