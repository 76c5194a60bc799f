// What happens to a tile of the block before each printing. Nothing here is mirrored yet.
import ../picture/ink_set { Ink, InkSet }
import ../picture/picture { Picture }
import ../picture/tile { Paint, Pixel, Plane, Tile, difference, is_among, is_set, paint_of, paper }

// An order of printing. `remaining[at]` has the inks from that stage on.
pub type Stages { pub readonly order: List<Ink>, pub readonly remaining: List<InkSet> }
  claim @remaining.size == @order.size
  claim every at in 0..@order.size {
    every ink: Ink { @remaining[at].has(ink) == @order[at..].has(ink) }
  }

pub fn Stages.of(order: [Ink]) -> Stages {
  claim result.order == order

  Stages { order, remaining: List.filled_by(order.size, at => InkSet.of(order[at..])) }
}

// For each paint, the stage at which it's carved away.
pub type Carvings = [Size; 257]

pub spec fn Stages.has_carvings(self, carvings: Carvings) -> Bool {
  carvings[paper] == 0 and every paint: Paint {
    carvings[paint] <= @order.size
      and every at, inks in @remaining { is_among(paint, inks) == (at < carvings[paint]) }
  }
}

// Paper is carved at the first stage, and each ink at the one after its own.
pub fn Stages.carvings(self) -> Carvings {
  claim @has_carvings(result)

  var carvings = [Size(0); 257]
  for done, next in @order {
    invariant carvings[paper] == 0 and every at in 0..done { at < carvings[paint_of(@order[at])] }
    invariant every paint: Paint {
      carvings[paint] == 0
        or (carvings[paint] <= done and paint == paint_of(@order[carvings[paint] - 1]))
    }

    carvings[paint_of(next)] = done + 1
  }

  carvings
}

// The artist cuts away `carve`, which leaves `raised`, and prints that.
pub data Stage { carve: Plane, raised: Plane }

// An ink is printed on its own pixels and under those of every later ink, since the block has to
// keep them. The first stage starts from the `uncut` block, so it carves away the bare paper.
pub inline fn Stages.at(self, at: Size, tile: Tile, uncut: Plane) -> Stage {
  require at < @order.size
  claim every pixel: Pixel {
    is_set(result.raised, pixel) == is_raised(@order, at, tile.paint_at(pixel))
  }

  // Nothing that's carved away is needed by this ink or a later one.
  claim every pixel: Pixel {
    if is_set(result.carve, pixel) {
      every ink in @order[at..] { tile.paint_at(pixel) != paint_of(ink) }
    }
  }

  // The carving takes the block from how the last stage left it to how this one needs it.
  claim every pixel: Pixel {
    was_raised = at == 0 or is_raised(@order, at - 1, tile.paint_at(pixel))
    if is_set(uncut, pixel) {
      is_set(result.raised, pixel) == (was_raised and not is_set(result.carve, pixel))
    }
  }

  // Nothing is carved twice, or off the block.
  claim every pixel: Pixel {
    was_raised = if at == 0 {
      is_set(uncut, pixel)
    } else {
      is_raised(@order, at - 1, tile.paint_at(pixel))
    }

    is_set(result.carve, pixel) == (was_raised and not is_set(result.raised, pixel))
  }

  before = if at == 0 { uncut } else { tile.pixels_of(@remaining[at - 1]) }
  raised = tile.pixels_of(@remaining[at])
  Stage { carve: difference(before, raised), raised }
}

// Whether the pixels that should end up as `paint` are raised at a stage.
pub spec fn is_raised(order: [Ink], at: Int, paint: Paint) -> Bool {
  0 <= at < order.size and any ink in order[at..] { paint == paint_of(ink) }
}

// What's on top at those pixels of the sheet, after this many printings.
spec fn on_sheet(order: [Ink], printings: Int, paint: Paint) -> Paint {
  if printings <= 0 { return paper }
  if is_raised(order, printings - 1, paint) { return paint_of(order[printings - 1]) }
  on_sheet(order, printings - 1, paint)
}

// After the last printing, each pixel shows its own ink, and the paper is still bare.
pub spec fn prints(order: [Ink], picture: Picture) -> Bool {
  every x: Int {
    every y: Int {
      on_sheet(order, order.size, picture.paint_at(x, y)) == picture.paint_at(x, y)
    }
  }
}

pub proof fn printing_gives_the_picture(order: [Ink], wanted: Picture) {
  require every ink: Ink {
    if ink < wanted.ink_count() { order.has(ink) }
  }

  claim prints(order, wanted)

  prove every x: Int {
    every y: Int {
      on_sheet(order, order.size, wanted.paint_at(x, y)) == wanted.paint_at(x, y)
    }
  } by {
    paint = wanted.paint_at(x, y)
    prove paint == paper or order.has(Ink(paint - 1))
    printed_so_far(order, order.size, paint)
  }
}

// Once no later stage will print on a pixel, it already shows its own paint.
proof fn printed_so_far(order: [Ink], printings: Int, paint: Paint) {
  require 0 <= printings <= order.size
  require paint == paper or any ink in order { paint == paint_of(ink) }
  require every later in printings..order.size { paint != paint_of(order[later]) }
  claim on_sheet(order, printings, paint) == paint

  if printings > 0 and paint != paint_of(order[printings - 1]) {
    printed_so_far(order, printings - 1, paint)
  }
}
