// A plane for each paint in each tile of a band, laid out so that a tile's neighbors are quick to
// find. Beyond each end of the band there's a tile that's all paper.
import masks
import cpu/simd512
import ./squares { Covered, Square, SquareSize }
import ./tile { Eight, Paint, Plane, Rows, empty_plane, full_plane, paper, tile_size, union }

// A plane's place in the list, times 16, plus a bit for each of the four places in a Quad from
// which the plane would make a difference.
type Slot = u32

const from_top_left: Slot = 1
const from_top_right: Slot = 2
const from_bottom_left: Slot = 4
const from_bottom_right: Slot = 8

// The list starts with an empty plane and a full one, which are shared.
const empty_slot: Slot = 0
const full_slot: Slot = 16 + 15

// Each tile has `stride` slots, of which the first few are its paints'.
pub type Layers { pub readonly columns: Size, stride: Size, slots: List<Slot>, planes: List<Plane> }

// Returns a band that's all paper.
pub fn Layers.new(columns: Size, ink_count: Int) -> Layers {
  stride = (ink_count + 1).round_up(16)
  var layers = Layers {
    columns,
    stride,
    slots: List.filled((columns + 2) * stride, empty_slot),
    planes: [empty_plane, full_plane],
  }

  layers.fill_with_paper()
  layers
}

pub fn Layers.fill_with_paper(edit self) {
  @clear()
  for column in -1..=@columns { @fill(column, paper) }
}

// Leaves the band's own tiles with no paint at all.
pub fn Layers.clear(edit self) {
  @slots[@stride..(@columns + 1) * @stride].fill(empty_slot)
  @planes.truncate(2)
}

pub inline fn Layers.fill(edit self, column: Int, paint: Paint) {
  @slots[@slot_at(column, paint)] = full_slot
}

pub inline fn Layers.has(self, column: Size, paint: Paint) -> Bool {
  @slots[@slot_at(column, paint)] != empty_slot
}

pub inline fn Layers.plane(self, column: Size, paint: Paint) -> read Plane {
  @plane_in(@slots[@slot_at(column, paint)])
}

pub inline fn Layers.put(edit self, column: Size, paint: Paint, plane: Plane, reach: Reach) {
  var in_top: u64 = 0, in_bottom: u64 = 0
  for y in 0..tile_size { in_top |= plane[y] & reach.top_rows[y] }
  for y in 0..tile_size { in_bottom |= plane[y] & reach.bottom_rows[y] }
  @slots[@slot_at(column, paint)] = u32(16 * @planes.size)
    | (if in_top & reach.left_columns != 0 { from_top_left } else { 0 })
    | (if in_top & reach.right_columns != 0 { from_top_right } else { 0 })
    | (if in_bottom & reach.left_columns != 0 { from_bottom_left } else { 0 })
    | (if in_bottom & reach.right_columns != 0 { from_bottom_right } else { 0 })
  @planes.push(plane)
}

inline fn Layers.slot_at(self, column: Int, paint: Int) -> Int { (column + 1) * @stride + paint }

// The parts of a Quad's tiles that an answer depends on. Each paint that's left out halves the
// subsets that a tile has to try.
pub type Reach { top_rows: Plane, bottom_rows: Plane, left_columns: u64, right_columns: u64 }

pub const any_reach = Reach {
  top_rows: full_plane,
  bottom_rows: full_plane,
  left_columns: u64.max_value(),
  right_columns: u64.max_value(),
}

pub fn Reach.of_touching(size: SquareSize) -> Reach {
  var bottom_rows = empty_plane
  bottom_rows[..size - 1].fill(u64.max_value())
  Reach {
    top_rows: full_plane,
    bottom_rows,
    left_columns: u64.max_value(),
    right_columns: ~(u64.max_value() <<% (size - 1)),
  }
}

// It takes in one more row than the tile needs, for the row above it.
pub fn Reach.of_covered(size: SquareSize) -> Reach {
  var top_rows = empty_plane
  top_rows.last_items(size).fill(u64.max_value())
  Reach {
    top_rows,
    bottom_rows: full_plane,
    left_columns: ~(u64.max_value() >> (size - 1)),
    right_columns: u64.max_value(),
  }
}

// One paint's planes in two tiles of a band, and in the two below them.
pub type Quad { top_left: Slot, top_right: Slot, bottom_left: Slot, bottom_right: Slot }

// Visits each paint that makes a difference in the four tiles from `left_column` on, lowest first.
pub inline fn each_quad(top: Layers, bottom: Layers, left_column: Int, visit: fn(Paint, Quad)) {
  for first in 0..top.stride by 16 {
    left = top.slot_at(left_column, first)
    right = left + top.stride
    (top_left, top_right) = (top.slots[left..left + 16], top.slots[right..right + 16])
    (bottom_left, bottom_right) = (bottom.slots[left..left + 16], bottom.slots[right..right + 16])
    var present = u64(
      masks.bitmask_x16(
        k => (top_left[k] & from_top_left)
            | (top_right[k] & from_top_right)
            | (bottom_left[k] & from_bottom_left)
            | (bottom_right[k] & from_bottom_right)
          != 0
      )
    )
    while present != 0 {
      k = masks.first_set_bit(present)
      present = masks.clear_first_set_bit(present)
      visit(Paint(first + k), Quad {
        top_left: top_left[k],
        top_right: top_right[k],
        bottom_left: bottom_left[k],
        bottom_right: bottom_right[k],
      })
    }
  }
}

pub fn Quad.fills_top_left(self) -> Bool { @top_left == full_slot }

pub fn Quad.is_full(self) -> Bool {
  [@top_left, @top_right, @bottom_left, @bottom_right] == [full_slot; 4]
}

// Returns the squares of the top left tile that contain any of the quad's pixels.
pub inline fn touching(quad: Quad, top: Layers, bottom: Layers, edit square: Square) -> Plane {
  square.touching(
    top.plane_in(quad.top_left),
    top.plane_in(quad.top_right),
    bottom.plane_in(quad.bottom_left),
    bottom.plane_in(quad.bottom_right),
  )
}

// Returns the pixels of the bottom right tile that are in a square that none of the quads block.
pub inline fn covered(quads: [Quad], top: Layers, bottom: Layers, edit square: Square) -> Covered {
  var top_left = [u64(0); tile_size], top_right = [u64(0); tile_size]
  for eight in (tile_size - square.size) / 8..8 {
    var left = [u64(0); 8], right = [u64(0); 8]
    for quad in quads {
      add_rows(top.plane_in(quad.top_left), eight, edit left)
      add_rows(top.plane_in(quad.top_right), eight, edit right)
    }

    for y in 0..8 { top_left[8 * eight + y] = left[y] }
    for y in 0..8 { top_right[8 * eight + y] = right[y] }
  }

  var bottom_left = [u64(0); tile_size], bottom_right = [u64(0); tile_size]
  for quad in quads {
    bottom_left = union(bottom_left, bottom.plane_in(quad.bottom_left))
    bottom_right = union(bottom_right, bottom.plane_in(quad.bottom_right))
  }

  square.covered(top_left, top_right, bottom_left, bottom_right)
}

inline fn Layers.plane_in(self, slot: Slot) -> read Plane { @planes[slot >> 4] }

inline fn add_rows(plane: [u64], eight: Eight, edit rows: Rows) {
  for y in 0..8 { rows[y] |= plane[8 * eight + y] }
}

// Sets this band to the squares that contain each paint, given its pixels and the next band's.
pub simd fn Layers.set_to_touching(
  edit self,
  pixels: Layers,
  below: Layers,
  edit square: Square,
  reach: Reach,
) {
  simd512.enable()
  @clear()
  for column in 0..@columns {
    each_quad(pixels, below, column, (paint, quad) => {
      if quad.fills_top_left() { return @fill(column, paint) }
      @put(column, paint, touching(quad, pixels, below, edit square), reach)
    })
  }
}
