// What happens to the block before each printing. Nothing here is mirrored yet.
import ./ink_set { Ink }
import ./picture { Picture, Plane, difference }

// The artist cuts away `carve`, which leaves `raised`, and prints that in `ink`.
pub data Stage { ink: Ink, carve: Plane, raised: Plane }

// An ink is printed on its own pixels and under those of every later ink, since the block has to
// keep them. The first stage starts from an uncut block, so it carves away the bare paper.
pub fn stage_at(picture: Picture, order: [Ink], at: Size) -> Stage {
  require at < order.size

  before = if at == 0 { picture.shape.whole() } else { picture.pixels_of(order[at - 1..]) }
  raised = picture.pixels_of(order[at..])
  Stage { ink: order[at], carve: difference(before, raised), raised }
}
