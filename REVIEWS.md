# Reviews

## 2027-01-08, at d1ddbe8

Two small bugs. I saw no wrong plan, guide or repair, and no panic.

### Bugs

**1. `--replace` refuses a good folder if the picture comes through `<(…)`,** as it would from a
converter. In bash, with no folder tmp/g, run this twice:

    tmp/main <(cat example/maguey.png) example/inks.txt --ridge 4 --out tmp/g --replace

- *Right answer:* both runs exit with 0, with a total of 1,351. The folder holds an earlier plan, and
  the picture isn't in it. The same bytes do replace it through /dev/stdin or a named pipe.
- *What it did:* the first run saves. The second exits with 3 and "couldn't check what's in it:
  /dev/fd/63: access is denied", and the old plan stays. A pipe that's named as /dev/fd/0 is refused
  in the same way.

**2. Twenty inks that lie close together take minutes.** The picture is a woven pattern of 12-pixel
squares, 4,800 by 7,200, in which pixel (x, y) has ink `(x // 12 + 5 * (y // 12)) % 20`. Every ink
`covers all`, and it's run with `--ridge 12`.

- *Right answer:* a plan in seconds. README.md says that 15 free inks take "about twice as long as
  ten", and that "20 take up to 2 s and 150 MB". SPEC.md only asks for ten, so the owner may prefer
  to promise less.
- *What it did:* a total of 0, after 306 s and 505 MB on four cores with AVX-512. The same pattern,
  with just as many edges, took 0.2 s in ten inks and 8.7 s in 15. Level stripes, `y // 4 % 20` with
  `--ridge 4`, took 66 s.

### For the owner to decide

I tried each of these.

- **A picture that's piped from the old folder is removed with it.**
  `cat g/repaired.png | linocut /dev/stdin inks.txt --ridge 4 --out g --replace` exits with 0, and
  g/repaired.png is gone. Naming the file, or `< g/repaired.png`, is refused. Is a warning enough?
- **An exit of 3 doesn't always mean that the old plan was kept.** If the table can't be printed
  (`> /dev/full`), the folder has already been replaced, and the message only says that "the output
  is incomplete". Should it say that the guides were saved?
- **A folder that's been shared can't be replaced.** After `chgrp users g; chmod 775 g`, it's "access
  is denied". NOTES.md says so, but README.md only says that its sharing has to be set again. Another
  user's plan gives "it belongs to another user", and not NOTES.md's words. Their empty folder gives
  "it's already there".
- **An empty folder is replaced from inside it.** In an empty g, `--out ../g` exits with 0 and saves
  the guides, but the shell is left in the removed folder, where `ls` shows nothing.
- **Changes that can't be seen stop a replacement,** with a message that looks wrong. If plan.txt
  gains a byte-order mark, it "doesn't begin with" `A block of`. If a copy stores the ñ of 3-añil.png
  as two characters, that guide "doesn't belong". Should these count as the same plan?

### What I tried

- About 21,000 random pictures against my own model: the order and its ties, the table, every pixel
  of each guide, both repairs and their pictures. They had up to five inks, sides and ridges around
  64 and 128, and every depth, filter and interlacing, and each saved plan replaced the one before.
  All agreed. So did repairs of three pictures of 0.6 to 1.2 million pixels, and repairing those again.
- 30,000 cut or altered PNG streams, against zlib. Every damaged one was refused.
- 21 free inks, 256 strict ones, pictures 3,000,000 wide or 1,000,000 high, and the largest ridge.
  Ten inks never took over 4 s, on the full-size poster or on noise.
- `--replace` with links, pipes, odd folder names, inks named `total` and `stage`, a cut or edited
  plan.txt, one plan inside another, and four runs at once, 100 times. With a kill or a disk error at
  each step of the swap, the folder always had the whole old plan or the whole new one.

## 2027-01-08, a second look, at dc6f2c5

One small bug, in speed. I saw no wrong plan, guide or repair, and no panic. The code hasn't changed
since the review above, so its two bugs are still open.

### Bug

**3. A few strict inks can make a search far slower, even on a picture with almost no edges.** The
picture is N upright bars, 9,600 by 14,400, in which pixel (x, y) has ink `x * N // 9600`. Each of the
first K inks covers only those listed before it, and every other ink `covers all`. It's run with
`--ridge 24`, on four cores with AVX-512.

| N | K | Free inks | Time |
|-|-|-|-|
| 20 | 0 | 20 | 1.9 s |
| 20 | 2 | 18 | 0.5 s |
| 20 | 3 | 17 | 4 to 5 s |
| 24 | 5 | 19 | 16 to 21 s |

- *Right answer:* about 2 s or less for each, as the first row has the most sets to search. README.md
  says that the time "mostly depends on how many edges there are", that 20 free inks "take up to 2 s",
  and that "stricter rules allow more inks". SPEC.md only asks for ten, so the owner may prefer to
  promise less.
- *What it did:* it took the times above. The last row's rules on bench/poster.py's large poster, drawn
  in 24 inks, took 18 to 26 s. 38 bars in two families of 19 took 50 s. Unlike bug 2, this needs
  no inks that lie close together. The first row also took 234 MB, where README.md says 150.

### For the owner to decide

I tried each of these.

- **Some pictures that a viewer may show another way are planned with no warning.** One is a picture
  that's flipped only by its XMP, or by Exif data in a text chunk, as README.md says. The other isn't
  mentioned: an animated PNG is planned from its still picture, even if that isn't one of its frames.
  Either could cost a block. Should they be refused?
- **A file that's added while the new guides are flushed to the disk is lost.** README.md warns of
  this "just as the folder is swapped", but that lasts as long as the flushing does. Here it was at
  least 6 ms. With each `fsync` delayed by 0.5 s, to stand for a slow memory stick, a g/notes.txt that
  I saved 4 s before the swap was removed, and the run exited with 0. Is the warning enough?
- **On a disk that can't swap folders, a plan that's been replaced can come back.** Kill a replacement
  just after the new plan is in place, delete g, and save to g again. The plan from before the
  replacement reappears, and the run exits with 3 and "it's already there". If the kill came while g
  was missing, and I made an empty g by hand, the old plan outlasted two good saves and then came back
  in the same way. NOTES.md allows it, but an artist could take it for the latest. Should the message
  say that an earlier plan was put back? For such a disk, I used strace to fail `renameat2` with EINVAL.
- **A ridge of over 64 is a cliff.** bench/poster.py's large poster in 15 free inks took 0.07 s at
  `--ridge 64`, and 69 s at `--ridge 72`, which is 3 mm at its 600 dpi. README.md does say that every
  free ink doubles the time there. In ten inks it took 2.7 s. Is that fast enough?
- **Pixels that aren't square are planned as if they were.** At 300 by 600 dpi, a ridge of 12 is 1 mm
  across but 0.5 mm down, so a level line that's too thin isn't called fragile. Should it be refused?

### What I tried

- About 21,000 random pictures against my own model, this time with lists of 6 to 256 inks and partial
  covering rules. It checked the order and its ties, the table, every pixel of each guide, both
  repairs, and the inks that are named if there's no order. All agreed, so those repairs kept their
  covering rules. A third had repeated palette colors, some ran on one core, and about 500 ran under
  valgrind, which has no AVX-512.
- Lists in UTF-16 and Windows-1252, with CR or CRLF, no-break spaces, commas and trailing comments, and
  one given twice. Each was read rightly or refused. Every letter, mark and digit of Unicode 14 was
  saved in a guide's name, and that plan replaced.
- PNGs with chunks inside a comment, with Exif after the pixels or twice, and two joined together. A
  picture of 70,000 by 70,000, whose counts pass 32 bits, and repairs of noise in 255 inks.
- `--replace` with hard and soft links to the picture, `link/..` in each path, names that are 255
  bytes long or aren't UTF-8, read-only guides, a setgid parent and a limit on file size.
- A kill, a Ctrl-C or a disk error at each step of a replacement on a disk that can't swap folders,
  and then another save. The folder never held part of a plan, or a mix.
