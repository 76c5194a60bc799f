// What happens to the block before each printing. Nothing here is mirrored yet.
import ./ink_set { Ink }
import ./picture { Picture, Plane, difference, is_set }

// The artist cuts away `carve`, which leaves `raised`, and prints that in `ink`.
pub data Stage { ink: Ink, carve: Plane, raised: Plane }

// An ink is printed on its own pixels and under those of every later ink, since the block has to
// keep them. The first stage starts from an uncut block, so it carves away the bare paper.
pub fn stage_at(picture: Picture, order: [Ink], at: Size) -> Stage {
  require at < order.size
  claim result.ink == order[at]
  claim every bit: Int {
    is_set(result.raised, bit) == is_raised(picture, order, at, bit)
  }

  // Nothing that's carved away is needed by this ink or a later one.
  claim every bit: Int {
    if is_set(result.carve, bit) {
      every ink in order[at..] { not picture.has(ink, bit) }
    }
  }

  // The carving takes the block from how the last stage left it to how this one needs it.
  claim every bit: Int {
    was_raised = if at == 0 {
      picture.shape.has(bit)
    } else {
      is_raised(picture, order, at - 1, bit)
    }

    is_set(result.raised, bit) == (was_raised and not is_set(result.carve, bit))
  }

  before = if at == 0 { picture.shape.whole() } else { picture.pixels_of(order[at - 1..]) }
  raised = picture.pixels_of(order[at..])
  Stage { ink: order[at], carve: difference(before, raised), raised }
}

spec fn is_raised(picture: Picture, order: [Ink], at: Int, bit: Int) -> Bool {
  0 <= at < order.size and any ink in order[at..] { picture.has(ink, bit) }
}

// The ink that's on top at a pixel of the sheet, after this many printings.
spec fn on_sheet(picture: Picture, order: [Ink], printings: Int, bit: Int) -> Ink? {
  if printings <= 0 { return none }
  if is_raised(picture, order, printings - 1, bit) { return order[printings - 1] }
  on_sheet(picture, order, printings - 1, bit)
}

// After the last printing, a pixel shows an ink exactly when the picture has that ink there. So the
// paper stays bare too.
pub proof fn printing_gives_the_picture(picture: Picture, order: [Ink], bit: Int, ink: Ink) {
  require every other: Ink {
    if other < picture.planes.size { order.has(other) }
  }

  claim (on_sheet(picture, order, order.size, bit) == ink) == picture.has(ink, bit)

  printed_so_far(picture, order, order.size, bit, ink)
}

// Once no later stage will print on a pixel, it already shows its own ink.
proof fn printed_so_far(picture: Picture, order: [Ink], printings: Int, bit: Int, ink: Ink) {
  require 0 <= printings <= order.size
  require every later in printings..order.size { not picture.has(order[later], bit) }
  claim (on_sheet(picture, order, printings, bit) == ink)
    == (order.has(ink) and picture.has(ink, bit))

  if printings > 0 and not picture.has(order[printings - 1], bit) {
    printed_so_far(picture, order, printings - 1, bit, ink)
  }
}
