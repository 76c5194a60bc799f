// A band is a row of tiles across the picture.
//
// The tiles line up with the picture's top and right edges, since that's where a mirrored guide
// starts. Whatever they cover beyond its left and bottom edges is paper.
import masks
import cpu/simd512
import ./ink_areas
import ./ink_set { Ink }
import ./shape { Shape }
import ./squeezed { Squeezed }
import ./tile { Paint, Plane, Tile, count_pixels, difference, paint_of, paper, tile_size }

pub fn column_count(shape: Shape) -> Size { shape.width.ceil_div(tile_size) }

pub fn band_count(shape: Shape) -> Size { shape.height.ceil_div(tile_size) }

pub fn rows_in(shape: Shape, band: Size) -> Int { min(tile_size, shape.height - tile_size * band) }

// Returns the pixels of a tile that are on the block.
pub inline fn on_block(shape: Shape, band: Size, column: Size) -> Plane {
  rows = rows_in(shape, band)
  word = u64.max_value() <<% overhang(shape, column)
  var plane = tile.empty_plane
  for y in 0..tile_size {
    plane[y] = if y < rows { word } else { 0 }
  }

  plane
}

// How many of a tile's columns are left of the block.
fn overhang(shape: Shape, column: Size) -> Int {
  if column == 0 { -shape.width & 63 } else { 0 }
}

// The tile in a column has the paints and planes from `starts[column]` up to the next start.
type Index { grounds: List<Paint> = [], starts: List<Size> = [0], paints: List<Paint> = [] }

// A band that's in use. `scratch` is for squeezing it.
pub type Band { index: Index = Index {}, planes: List<Plane> = [], scratch: List<u32> = [] }

pub fn Band.new() -> Band { Band {} }

pub inline fn Band.tile(self, column: Size) -> Tile {
  (start, end) = (@index.starts[column], @index.starts[column + 1])
  Tile {
    ground: @index.grounds[column],
    paints: @index.paints[start..end],
    planes: @planes[start..end],
  }
}

// A band as a picture keeps it. `areas` has each ink's number of pixels, as they were packed.
pub type PackedBand { index: Index, planes: Squeezed, pub readonly areas: List<Int> }

pub fn PackedBand.open(self, edit band: Band) {
  band.index = @index
  @planes.restore(edit band.planes)
}

// Changes each ink to `paints[ink]`.
pub fn PackedBand.repaint(edit self, paints: [Paint]) {
  repaint_all(edit @index.grounds, paints)
  repaint_all(edit @index.paints, paints)
}

fn repaint_all(edit old_paints: [Paint], paints: [Paint]) {
  for edit paint in old_paints {
    if paint != paper { paint = paints[paint - 1] }
  }
}

// A PNG's rows are no further apart than this, even with a byte for each pixel.
pub type Stride = Int where 0 <= it <= 1 << 32

// `pixels` has an ink for each pixel of this band, in rows that start `stride` apart. Each tile
// takes the ink of its first pixel that's left, until none is, so its planes don't overlap.
pub simd fn PackedBand.of(
  shape: Shape,
  band: Size,
  pixels: [Ink],
  stride: Stride,
  edit scratch: Band,
) -> PackedBand {
  simd512.enable()
  var index = Index {}, areas = List<Int>()
  index.grounds.reserve_exact(column_count(shape))
  index.starts.reserve_exact(column_count(shape))
  scratch.planes.clear()
  scratch.planes.reserve(2 * column_count(shape))
  for column in 0..column_count(shape) {
    skipped = overhang(shape, column)
    corner = pixels[tile_size * column + skipped - overhang(shape, 0)..]
    var left = on_block(shape, band, column), area_left = count_pixels(left), ink = corner[0]
    var ground: Paint? = if area_left < tile_size * tile_size { paper } else { none }
    loop {
      plane = plane_of(corner, stride, rows_in(shape, band), skipped, ink)
      area = count_pixels(plane)
      ink_areas.add(edit areas, ink, area)
      if ground is none {
        ground = paint_of(ink)
      } else {
        index.paints.push(paint_of(ink))
        scratch.planes.push(plane)
      }

      area_left -= area
      if area_left == 0 { break }
      left = difference(left, plane)
      top = masks.first_set_bit(masks.bitmask_x64(y => left[y] != 0))
      ink = corner[top * stride + left[top].trailing_zeros() - skipped]
    }

    index.grounds.push(ground else paper)
    index.starts.push(scratch.planes.size)
  }

  PackedBand { index, planes: Squeezed.of(scratch.planes, edit scratch.scratch), areas }
}

// `corner` starts at the tile's first pixel that's on the block.
inline fn plane_of(corner: [Ink], stride: Stride, rows: Int, skipped: Int, ink: Ink) -> Plane {
  require 1 <= rows <= tile_size, 0 <= skipped < tile_size

  var plane = tile.empty_plane
  if (rows - 1) * stride + 64 <= corner.size {
    var start = 0
    for y in 0..rows {
      // This shows that every row is in range, so the loop needs no guard.
      invariant start == y * stride

      plane[y] = masks.bitmask_x64(x => corner[start + x] == ink)
      start += stride
    }
  } else {
    for y in 0..rows {
      plane[y] = masks.bitmask_x64(x => corner.get(y * stride + x) == ink)
    }
  }

  for y in 0..tile_size { plane[y] = plane[y] <<% skipped }
  plane
}
