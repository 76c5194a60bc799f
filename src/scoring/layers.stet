// A plane for each paint in each tile of a band, laid out so that a tile's neighbors are quick to
// find. Beyond each end of the band there's a tile that's all paper.
part proofs/layers

import masks
import cpu/simd512
import ../picture/tile {
  Eight, Paint, Pixel, Plane, Rows, empty_plane, full_plane, is_set, paper, tile_size, union,
}
import ./squares { Covered, Four, Square, SquareSize }

// A plane's place in the list, times 16, plus a bit for each of the four places in a Quad from
// which the plane would make a difference.
type Slot = u32

const from_top_left: Slot = 1
const from_top_right: Slot = 2
const from_bottom_left: Slot = 4
const from_bottom_right: Slot = 8

// The list starts with an empty plane and a full one, which are shared.
const empty_slot: Slot = 0
const full_slot: Slot = 16 + 15

// Each tile has `stride` slots, of which the first few are its paints'.
pub type Layers {
  pub readonly columns: Size,
  pub readonly stride: Size,
  pub readonly reach: Frozen<Reach>,
  slots: List<Slot>,
  planes: List<Plane>,
}
  claim @stride > 0 and @stride % 16 == 0 and @slots.size == (@columns + 2) * @stride
  claim @planes.size >= 2 and @planes[0] == empty_plane and @planes[1] == full_plane
  claim every slot in @slots {
    slot >> 4 < @planes.size and is_flagged(slot, @planes[slot >> 4], @reach)
  }
  claim every at, slot in @slots {
    last = (@columns + 1) * @stride
    @stride <= at < last or slot == if at == 0 or at == last { full_slot } else { empty_slot }
  }

pub spec fn Layers.plane_at(self, column: Int, paint: Paint) -> Plane {
  @plane_for(@slot(column, paint))
}

// Whether a paint's planes have the pixels of a band for which `has` is true.
pub spec fn Layers.shows(self, paint: Paint, band: Int, has: fn(Int, Int) -> Bool) -> Bool {
  every column in -1..@columns + 1 {
    every pixel: Pixel {
      is_set(@plane_at(column, paint), pixel)
        == has(tile_size * column + pixel.x, tile_size * band + pixel.y)
    }
  }
}

pub spec fn Layers.is_like(self, other: Layers) -> Bool {
  @columns == other.columns and @stride == other.stride and identical(@reach, other.reach)
}

pub spec fn Layers.is_bare(self) -> Bool {
  every column in -1..@columns + 1 {
    every paint: Paint { @plane_at(column, paint) == bare_plane(paint) }
  }
}

pub spec fn bare_plane(paint: Paint) -> Plane {
  if paint == paper { full_plane } else { empty_plane }
}

// Whether it differs from `before` only in having this plane.
pub spec fn Layers.has_changed(
  self,
  before: Layers,
  column: Int,
  paint: Paint,
  plane: Plane,
) -> Bool {
  @is_like(before) and every at in -1..@columns + 1 {
    every other: Paint {
      @plane_at(at, other)
        == if at == column and other == paint { plane } else { before.plane_at(at, other) }
    }
  }
}

// Returns a band that's all paper.
pub fn Layers.new(columns: Size, ink_count: Size, reach: Frozen<Reach>) -> Layers {
  claim result.columns == columns and result.stride > ink_count and identical(result.reach, reach)
  claim result.stride == (ink_count + 1).round_up(16) and result.is_bare()

  stride = (ink_count + 1).round_up(16)
  var slots = List.filled((columns + 2) * stride, empty_slot)
  slots[0] = full_slot
  slots[(columns + 1) * stride] = full_slot
  var layers = Layers { columns, stride, reach, slots, planes: [empty_plane, full_plane] }
  layers.fill_with_paper()
  layers
}

pub fn Layers.fill_with_paper(edit self) {
  claim @is_like(old self) and @is_bare()

  @clear()
  for column in 0..@columns {
    invariant every at in 0..@columns {
      every paint: Paint {
        @plane_at(at, paint) == if at < column { bare_plane(paint) } else { empty_plane }
      }
    }

    @fill(column, paper)
  }
}

// Leaves the band's own tiles with no paint at all.
pub fn Layers.clear(edit self) {
  claim @is_like(old self)
  claim every column in 0..@columns {
    every paint: Paint { @plane_at(column, paint) == empty_plane }
  }

  @slots[@stride..(@columns + 1) * @stride].fill(empty_slot)
  @planes.truncate(2)
}

pub inline fn Layers.fill(edit self, column: Size, paint: Paint) {
  proved require column < @columns, paint < @stride
  claim @has_changed(old self, column, paint, full_plane)

  @set_slot(column, paint, full_slot)
}

inline fn Layers.set_slot(edit self, column: Size, paint: Paint, slot: Slot) {
  proved require column < @columns, paint < @stride
  proved require slot >> 4 < @planes.size and is_flagged(slot, @planes[slot >> 4], @reach)
  claim @has_changed(old self, column, paint, (old @planes)[slot >> 4])

  @slots[@slot_at(column, paint)] = slot
}

// It may be true of a paint that has no pixels there.
pub inline fn Layers.has(self, column: Size, paint: Paint) -> Bool {
  claim result or @plane_at(column, paint) == empty_plane

  @slots[@slot_at(column, paint)] != empty_slot
}

pub inline fn Layers.plane(self, column: Size, paint: Paint) -> read Plane {
  claim if paint < @stride { result == @plane_at(column, paint) }

  @plane_in(@slots[@slot_at(column, paint)])
}

pub inline fn Layers.put(edit self, column: Size, paint: Paint, plane: Plane) {
  proved require column < @columns, paint < @stride
  claim @has_changed(old self, column, paint, plane)

  slot = @reach.slot_for(plane, @planes.size)
  @planes.push(plane)
  @set_slot(column, paint, slot)
}

inline fn Layers.slot_at(self, column: Int, paint: Int) -> Int { (column + 1) * @stride + paint }

// The parts of a Quad's tiles that an answer depends on. Each paint that's left out halves the
// subsets that a tile has to try.
pub type Reach { top_rows: Plane, bottom_rows: Plane, left_columns: u64, right_columns: u64 }

pub spec fn Reach.has(self, x: Int, y: Int) -> Bool {
  rows = @top_rows.get(y) else @bottom_rows.get(y - tile_size) else 0
  has_bit(rows & @left_columns, x) or has_bit(rows & @right_columns, x - tile_size)
}

// Whether it has every pixel of the squares of the top left tile.
pub spec fn Reach.is_for_touching(self, size: Int) -> Bool {
  opaque
  every x in 0..tile_size + size - 1 {
    every y in 0..tile_size + size - 1 { @has(x, y) }
  }
}

// Whether it has every square that covers a pixel of the bottom right tile, or of the row above it.
pub spec fn Reach.is_for_covered(self, size: Int) -> Bool {
  opaque
  every x in tile_size + 1 - size..2 * tile_size {
    every y in tile_size - size..2 * tile_size { @has(x, y) }
  }
}

pub fn Reach.whole() -> Reach {
  claim every size: SquareSize { result.is_for_touching(size) and result.is_for_covered(size) } by {
    unfold result.is_for_touching(size)
    unfold result.is_for_covered(size)
  }

  Reach {
    top_rows: full_plane,
    bottom_rows: full_plane,
    left_columns: u64.max_value(),
    right_columns: u64.max_value(),
  }
}

pub fn Reach.of_touching(size: SquareSize) -> Reach {
  claim result.is_for_touching(size)

  var bottom_rows = empty_plane
  bottom_rows[..size - 1].fill(u64.max_value())
  Reach {
    top_rows: full_plane,
    bottom_rows,
    left_columns: u64.max_value(),
    right_columns: ~(u64.max_value() <<% (size - 1)),
  }
}

// It takes in one more row than the tile needs, for the row above it.
pub fn Reach.of_covered(size: SquareSize) -> Reach {
  claim result.is_for_covered(size)

  var top_rows = empty_plane
  top_rows.last_items(size).fill(u64.max_value())
  Reach {
    top_rows,
    bottom_rows: full_plane,
    left_columns: ~(u64.max_value() >> (size - 1)),
    right_columns: u64.max_value(),
  }
}

// Returns the slot for a plane that's at this place in the list.
inline fn Reach.slot_for(self, plane: Plane, place: Size) -> Slot {
  claim result >> 4 == place and is_flagged(result, plane, self)

  (in_top, in_bottom) = (columns_in(plane, @top_rows), columns_in(plane, @bottom_rows))
  proof {
    no_column_is_shared(plane, @top_rows, in_top, @left_columns)
    no_column_is_shared(plane, @top_rows, in_top, @right_columns)
    no_column_is_shared(plane, @bottom_rows, in_bottom, @left_columns)
    no_column_is_shared(plane, @bottom_rows, in_bottom, @right_columns)
  }

  u32(16 * place)
    | (if in_top & @left_columns != 0 { from_top_left } else { 0 })
    | (if in_top & @right_columns != 0 { from_top_right } else { 0 })
    | (if in_bottom & @left_columns != 0 { from_bottom_left } else { 0 })
    | (if in_bottom & @right_columns != 0 { from_bottom_right } else { 0 })
}

inline fn columns_in(plane: Plane, rows: Plane) -> u64 {
  claim every y in 0..tile_size { plane[y] & rows[y] & ~result == 0 }

  var columns: u64 = 0
  for y in 0..tile_size { columns |= plane[y] & rows[y] }

  columns
}

// One paint's planes in two tiles of a band, and in the two below them.
pub type Quad {
  pub readonly paint: Paint,
  top_left: Slot,
  top_right: Slot,
  bottom_left: Slot,
  bottom_right: Slot,
}

pub spec fn quad_at(top: Layers, bottom: Layers, left_column: Int, paint: Paint) -> Quad {
  Quad {
    paint,
    top_left: top.slot(left_column, paint),
    top_right: top.slot(left_column + 1, paint),
    bottom_left: bottom.slot(left_column, paint),
    bottom_right: bottom.slot(left_column + 1, paint),
  }
}

pub inline fn Quad.of_paper(top: Layers, bottom: Layers, left_column: Int) -> Quad {
  claim result == quad_at(top, bottom, left_column, paper)

  Quad {
    paint: paper,
    top_left: top.slots[top.slot_at(left_column, paper)],
    top_right: top.slots[top.slot_at(left_column + 1, paper)],
    bottom_left: bottom.slots[bottom.slot_at(left_column, paper)],
    bottom_right: bottom.slots[bottom.slot_at(left_column + 1, paper)],
  }
}

pub spec fn Quad.four(self, top: Layers, bottom: Layers) -> Four {
  Four {
    top_left: top.plane_for(@top_left),
    top_right: top.plane_for(@top_right),
    bottom_left: bottom.plane_for(@bottom_left),
    bottom_right: bottom.plane_for(@bottom_right),
  }
}

pub fn Quad.matters(self) -> Bool {
  flags_of(@top_left, @top_right, @bottom_left, @bottom_right) != 0
}

inline fn flags_of(top_left: Slot, top_right: Slot, bottom_left: Slot, bottom_right: Slot) -> Slot {
  (top_left & from_top_left)
    | (top_right & from_top_right)
    | (bottom_left & from_bottom_left)
    | (bottom_right & from_bottom_right)
}

// Whether these are the quads of each paint below `end` that makes a difference, lowest first.
pub spec fn are_found(
  quads: [Quad],
  top: Layers,
  bottom: Layers,
  left_column: Int,
  end: Int,
) -> Bool {
  (every quad in quads {
    quad.paint < min(end, top.stride) and quad == quad_at(top, bottom, left_column, quad.paint)
  })
    and (every later in 0..quads.size {
      every at in 0..later { quads[at].paint < quads[later].paint }
    })
    and every paint: Paint {
      if paint < end and quad_at(top, bottom, left_column, paint).matters() {
        any quad in quads { quad.paint == paint }
      }
    }
}

// Lists each paint that makes a difference in the four tiles from `left_column` on, lowest first.
pub inline fn find_quads(top: Layers, bottom: Layers, left_column: Int, edit quads: List<Quad>) {
  proved require top.stride == bottom.stride
  claim are_found(quads, top, bottom, left_column, 257)

  quads.clear()
  for sixteen in 0..top.stride / 16 {
    invariant are_found(quads, top, bottom, left_column, 16 * sixteen)

    first = 16 * sixteen
    left = top.slot_at(left_column, first)
    right = left + top.stride
    (top_left, top_right) = (top.slots[left..left + 16], top.slots[right..right + 16])
    (bottom_left, bottom_right) = (bottom.slots[left..left + 16], bottom.slots[right..right + 16])
    var present = u64(
      masks.bitmask_x16(
        k => flags_of(top_left[k], top_right[k], bottom_left[k], bottom_right[k]) != 0
      )
    )

    spec var from = first
    while present != 0 {
      invariant first <= from <= first + 16 and are_found(quads, top, bottom, left_column, from)
      invariant every paint: Paint {
        has_bit(present, paint - first)
          == (from <= paint < first + 16 and quad_at(top, bottom, left_column, paint).matters())
      }

      k = masks.first_set_bit(present)
      paint = Paint(first + k)
      prove has_bit(present, paint - first)
      present = masks.clear_first_set_bit(present)
      proof one_more_is_found(quads, top, bottom, left_column, from, paint)
      quads.push(Quad {
        paint,
        top_left: top_left[k],
        top_right: top_right[k],
        bottom_left: bottom_left[k],
        bottom_right: bottom_right[k],
      })

      spec from = paint + 1
    }
  }
}

pub fn Quad.is_full(self) -> Bool {
  @top_left == full_slot
    and @top_right == full_slot
    and @bottom_left == full_slot
    and @bottom_right == full_slot
}

// Whether the pixel at x and y of the four tiles is in a square that none of the quads block.
pub spec fn all_spare(
  quads: [Quad],
  top: Layers,
  bottom: Layers,
  size: Int,
  x: Int,
  y: Int,
) -> Bool {
  opaque
  any row in y + 1 - size..y + 1 {
    any column in x + 1 - size..x + 1 { not any_has(quads, top, bottom, column, row) }
  }
}

pub spec fn any_has(quads: [Quad], top: Layers, bottom: Layers, x: Int, y: Int) -> Bool {
  opaque
  any quad in quads { quad.four(top, bottom).has(x, y) }
}

// Returns the pixels of the bottom right tile that are in a square that none of the quads block.
pub inline fn covered(quads: [Quad], top: Layers, bottom: Layers, size: SquareSize) -> Covered {
  claim every y in -1..tile_size {
    every x in 0..tile_size {
      result.has(x, y) == all_spare(quads, top, bottom, size, tile_size + x, tile_size + y)
    }
  }

  var top_left = [u64(0); tile_size], top_right = [u64(0); tile_size]
  first = (tile_size - size) / 8
  for eight in first..8 {
    var left = [u64(0); 8], right = [u64(0); 8]
    for at, quad in quads {
      invariant every y in 0..8 {
        (left[y], right[y]) == joined_row(quads, at, top, bottom, 8 * eight + y)
      }

      add_rows(top.plane_in(quad.top_left), eight, edit left)
      add_rows(top.plane_in(quad.top_right), eight, edit right)
    }

    for y in 0..8 { top_left[8 * eight + y] = left[y] }
    for y in 0..8 { top_right[8 * eight + y] = right[y] }
  }

  var bottom_left = [u64(0); tile_size], bottom_right = [u64(0); tile_size]
  for at, quad in quads {
    invariant every y in 0..tile_size {
      (bottom_left[y], bottom_right[y]) == joined_row(quads, at, top, bottom, tile_size + y)
    }

    bottom_left = union(bottom_left, bottom.plane_in(quad.bottom_left))
    bottom_right = union(bottom_right, bottom.plane_in(quad.bottom_right))
  }

  proof joined_rows_spare_alike(
    quads,
    top,
    bottom,
    Four { top_left, top_right, bottom_left, bottom_right },
    size,
  )
  var square = Square(size)
  square.covered(top_left, top_right, bottom_left, bottom_right)
}

// Does the same for one quad, whose planes needn't be joined.
pub inline fn Quad.covered(self, top: Layers, bottom: Layers, edit square: Square) -> Covered {
  claim every y in -1..tile_size {
    every x in 0..tile_size {
      result.has(x, y) == all_spare([self], top, bottom, square.size, tile_size + x, tile_size + y)
    }
  }

  proof joined_rows_spare_alike([self], top, bottom, @four(top, bottom), square.size)
  square.covered(
    top.plane_in(@top_left),
    top.plane_in(@top_right),
    bottom.plane_in(@bottom_left),
    bottom.plane_in(@bottom_right),
  )
}

inline fn Layers.plane_in(self, slot: Slot) -> read Plane { @planes[slot >> 4] }

inline fn add_rows(plane: [u64], eight: Eight, edit rows: Rows) {
  claim every y in 0..8 { rows[y] == (old rows)[y] | (plane.get(8 * eight + y) else 0) }

  for y in 0..8 { rows[y] |= plane[8 * eight + y] }
}

// Whether a tile's plane has the squares that contain its paint.
pub spec fn is_touching(
  plane: Plane,
  top: Layers,
  bottom: Layers,
  column: Int,
  paint: Paint,
  size: Int,
) -> Bool {
  opaque
  four = quad_at(top, bottom, column, paint).four(top, bottom)
  every pixel: Pixel { is_set(plane, pixel) == four.touches(size, pixel.x, pixel.y) }
}

// Sets this band to the squares that contain each paint, given its pixels and the next band's.
pub simd fn Layers.set_to_touching(edit self, pixels: Layers, below: Layers, size: SquareSize) {
  proved require pixels.is_like(below), pixels.stride == @stride, pixels.reach.is_for_touching(size)
  claim @is_like(old self)
  claim every column in 0..@columns {
    every paint: Paint {
      is_touching(@plane_at(column, paint), pixels, below, column, paint, size)
    }
  }

  simd512.enable()
  @clear()
  var quads = List<Quad>(), square = Square(size)
  for column in 0..@columns {
    invariant every at in 0..@columns {
      every paint: Paint {
        if at < column {
          is_touching(@plane_at(at, paint), pixels, below, at, paint, size)
        } else {
          @plane_at(at, paint) == empty_plane
        }
      }
    }

    find_quads(pixels, below, column, edit quads)
    spec before = self
    for done, quad in quads {
      invariant every at in 0..@columns {
        every paint: Paint {
          if at == column and (any k in 0..done { quads[k].paint == paint }) {
            is_touching(@plane_at(at, paint), pixels, below, at, paint, size)
          } else {
            @plane_at(at, paint) == before.plane_at(at, paint)
          }
        }
      }

      @put_touching(column, quad, pixels, below, edit square)
    }

    prove every paint: Paint {
      is_touching(@plane_at(column, paint), pixels, below, column, paint, size)
    } by {
      nothing_else_touches(pixels, below, column, paint, size)
    }
  }
}

inline fn Layers.put_touching(
  edit self,
  column: Size,
  quad: Quad,
  top: Layers,
  bottom: Layers,
  edit square: Square,
) {
  proved require column < @columns,
    quad.paint < @stride,
    quad == quad_at(top, bottom, column, quad.paint)
  claim @has_changed(old self, column, quad.paint, @plane_at(column, quad.paint))
    and square.size == old square.size
  claim is_touching(@plane_at(column, quad.paint), top, bottom, column, quad.paint, square.size)

  if quad.top_left == full_slot {
    proof a_full_tile_touches(quad.four(top, bottom), square.size)
    return @fill(column, quad.paint)
  }

  // A wide ridge takes several passes, and the later ones skip the tiles that have filled up.
  plane = square.touching(
    top.plane_in(quad.top_left),
    top.plane_in(quad.top_right),
    bottom.plane_in(quad.bottom_left),
    bottom.plane_in(quad.bottom_right),
  )
  if tile.is_full(plane) { @fill(column, quad.paint) } else { @put(column, quad.paint, plane) }
}
