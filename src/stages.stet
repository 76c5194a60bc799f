// What happens to a tile of the block before each printing. Nothing here is mirrored yet.
import ./ink_set { Ink, InkSet }
import ./tile { Plane, Tile, difference }

// An order of printing. `remaining[at]` has the inks from that stage on.
pub type Stages { pub readonly order: List<Ink>, pub readonly remaining: List<InkSet> }

pub fn Stages.of(order: [Ink]) -> Stages {
  Stages { order, remaining: List.filled_by(order.size, at => InkSet.of(order[at..])) }
}

// The artist cuts away `carve`, which leaves `raised`, and prints that.
pub data Stage { carve: Plane, raised: Plane }

// An ink is printed on its own pixels and under those of every later ink, since the block has to
// keep them. The first stage starts from the `uncut` block, so it carves away the bare paper.
pub inline fn Stages.at(self, at: Size, tile: Tile, uncut: Plane) -> Stage {
  require at < @order.size

  before = if at == 0 { uncut } else { tile.pixels_of(@remaining[at - 1]) }
  raised = tile.pixels_of(@remaining[at])
  Stage { carve: difference(before, raised), raised }
}
