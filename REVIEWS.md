# Reviews

## 2027-01-08, at d1ddbe8

Two small bugs. I saw no wrong plan, guide or repair, and no panic.

### Bugs

**1. `--replace` refuses a good folder if the picture comes through `<(…)`,** as it would from a
converter. In bash, with no folder tmp/g, run this twice:

    tmp/main <(cat example/maguey.png) example/inks.txt --ridge 4 --out tmp/g --replace

- *Right answer:* both runs exit with 0, with a total of 1,351. The folder holds an earlier plan, and
  the picture isn't in it. The same bytes do replace it through /dev/stdin or a named pipe.
- *What it did:* the first run saves. The second exits with 3 and "couldn't check what's in it:
  /dev/fd/63: access is denied", and the old plan stays. A pipe that's named as /dev/fd/0 is refused
  in the same way.

**2. Twenty inks that lie close together take minutes.** The picture is a woven pattern of 12-pixel
squares, 4,800 by 7,200, in which pixel (x, y) has ink `(x // 12 + 5 * (y // 12)) % 20`. Every ink
`covers all`, and it's run with `--ridge 12`.

- *Right answer:* a plan in seconds. README.md says that 15 free inks take "about twice as long as
  ten", and that "20 take up to 2 s and 150 MB". SPEC.md only asks for ten, so the owner may prefer
  to promise less.
- *What it did:* a total of 0, after 306 s and 505 MB on four cores with AVX-512. The same pattern,
  with just as many edges, took 0.2 s in ten inks and 8.7 s in 15. Level stripes, `y // 4 % 20` with
  `--ridge 4`, took 66 s.

### For the owner to decide

I tried each of these.

- **A picture that's piped from the old folder is removed with it.**
  `cat g/repaired.png | linocut /dev/stdin inks.txt --ridge 4 --out g --replace` exits with 0, and
  g/repaired.png is gone. Naming the file, or `< g/repaired.png`, is refused. Is a warning enough?
- **An exit of 3 doesn't always mean that the old plan was kept.** If the table can't be printed
  (`> /dev/full`), the folder has already been replaced, and the message only says that "the output
  is incomplete". Should it say that the guides were saved?
- **A folder that's been shared can't be replaced.** After `chgrp users g; chmod 775 g`, it's "access
  is denied". NOTES.md says so, but README.md only says that its sharing has to be set again. Another
  user's plan gives "it belongs to another user", and not NOTES.md's words. Their empty folder gives
  "it's already there".
- **An empty folder is replaced from inside it.** In an empty g, `--out ../g` exits with 0 and saves
  the guides, but the shell is left in the removed folder, where `ls` shows nothing.
- **Changes that can't be seen stop a replacement,** with a message that looks wrong. If plan.txt
  gains a byte-order mark, it "doesn't begin with" `A block of`. If a copy stores the ñ of 3-añil.png
  as two characters, that guide "doesn't belong". Should these count as the same plan?

### What I tried

- About 21,000 random pictures against my own model: the order and its ties, the table, every pixel
  of each guide, both repairs and their pictures. They had up to five inks, sides and ridges around
  64 and 128, and every depth, filter and interlacing, and each saved plan replaced the one before.
  All agreed. So did repairs of three pictures of 0.6 to 1.2 million pixels, and repairing those again.
- 30,000 cut or altered PNG streams, against zlib. Every damaged one was refused.
- 21 free inks, 256 strict ones, pictures 3,000,000 wide or 1,000,000 high, and the largest ridge.
  Ten inks never took over 4 s, on the full-size poster or on noise.
- `--replace` with links, pipes, odd folder names, inks named `total` and `stage`, a cut or edited
  plan.txt, one plan inside another, and four runs at once, 100 times. With a kill or a disk error at
  each step of the swap, the folder always had the whole old plan or the whole new one.
