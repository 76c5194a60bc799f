// A band is a row of tiles across the picture.
//
// The tiles line up with the picture's top and right edges, since that's where a mirrored guide
// starts. Whatever they cover beyond its left and bottom edges is paper.
part proofs/band

import masks
import cpu/simd512
import ./ink_areas
import ./ink_set { Ink, InkSet }
import ./shape { Shape }
import ./squeezed { Squeezed }
import ./tile {
  Paint, Pixel, Plane, Tile, all_pixels, count_pixels, difference, is_among, is_set, paint_of,
  paper, repainted, tile_size,
}

pub fn column_count(shape: Shape) -> Size { shape.width.ceil_div(tile_size) }

pub fn band_count(shape: Shape) -> Size { shape.height.ceil_div(tile_size) }

pub fn rows_in(shape: Shape, band: Size) -> Int { min(tile_size, shape.height - tile_size * band) }

// How many pixels the tiles cover to the left of the block.
pub spec fn margin(shape: Shape) -> Int { tile_size * column_count(shape) - shape.width }

pub spec fn is_on_block(shape: Shape, band: Int, column: Int, pixel: Pixel) -> Bool {
  tile_size * column + pixel.x >= margin(shape) and tile_size * band + pixel.y < shape.height
}

// Returns the pixels of a tile that are on the block.
pub inline fn on_block(shape: Shape, band: Size, column: Size) -> Plane {
  claim every pixel: Pixel {
    is_set(result, pixel) == is_on_block(shape, band, column, pixel)
  }

  rows = rows_in(shape, band)
  word = u64.max_value() <<% overhang(shape, column)
  var plane = tile.empty_plane
  for y in 0..tile_size {
    plane[y] = if y < rows { word } else { 0 }
  }

  plane
}

// How many of a tile's columns are left of the block.
fn overhang(shape: Shape, column: Size) -> Int {
  claim result == if column == 0 { margin(shape) } else { 0 }

  if column == 0 { -shape.width & 63 } else { 0 }
}

// The tile in a column has the paints and planes from `starts[column]` up to the next start.
type Index { grounds: List<Paint> = [], starts: List<Size> = [0], paints: List<Paint> = [] }

spec fn Index.tiles(self, planes: [Plane]) -> List<Tile> {
  opaque

  claim result.size == @grounds.size

  range_list(0, @grounds.size).map(column => @tile(planes, column))
}

spec fn Index.tile(self, planes: [Plane], column: Int) -> Tile {
  ground = @grounds.get(column) else paper
  (start, end) = (@starts.get(column) else 0, @starts.get(column + 1) else 0)
  if not start <= end <= min(@paints.size, planes.size) {
    return Tile { ground, paints: [], planes: [] }
  }

  Tile { ground, paints: @paints[start..end], planes: planes[start..end] }
}

// A band that's in use. `scratch` is for squeezing it.
pub type Band { index: Index = Index {}, planes: List<Plane> = [], scratch: List<u32> = [] }

pub fn Band.new() -> Band { Band {} }

pub spec fn Band.tiles(self) -> List<Tile> { @index.tiles(@planes) }

pub inline fn Band.tile(self, column: Size) -> Tile {
  claim column < @tiles().size and result == @tiles()[column]

  (start, end) = (@index.starts[column], @index.starts[column + 1])
  Tile {
    ground: @index.grounds[column],
    paints: @index.paints[start..end],
    planes: @planes[start..end],
  }
}

// A band as a picture keeps it. `number` counts from the top, and `areas` has each ink's number of
// pixels.
pub type PackedBand {
  pub readonly shape: Shape,
  pub readonly number: Size,
  pub readonly ink_count: Size,
  index: Index,
  planes: Squeezed,
  pub readonly areas: List<Int>,
}
  claim @tiles().size == column_count(@shape) and @areas.size <= @ink_count
  claim every tile in @tiles() { tile.has_only(@ink_count) }
  // Every inked pixel is on the block.
  claim every column, tile in @tiles() {
    every pixel: Pixel {
      tile.paint_at(pixel) == paper or is_on_block(@shape, @number, column, pixel)
    }
  }
  claim every inks: InkSet { ink_areas.total(@areas, inks) == @area_of(inks) }

pub spec fn PackedBand.tiles(self) -> List<Tile> { @index.tiles(@planes.planes) }

pub spec fn PackedBand.area_of(self, inks: InkSet) -> Int {
  @tiles().sum(tile => tile.area_of(inks))
}

pub fn PackedBand.open(self, edit band: Band) {
  claim band.tiles() == @tiles()

  band.index = @index
  @planes.restore(edit band.planes)
}

// Changes each ink to `paints[ink]`, which is paper or one of `ink_count` new inks.
pub fn PackedBand.repaint(edit self, paints: [Paint], ink_count: Size) {
  proved require every paint in paints { paint <= ink_count }
  claim @shape == old @shape and @number == old @number and @ink_count == ink_count
  claim are_repainted((old self).tiles(), @tiles(), paints)

  spec (before, planes) = (@index, @planes.planes)
  repaint_all(edit @index.grounds, paints)
  repaint_all(edit @index.paints, paints)
  proof repainting_each_tile(before, @index, planes, paints, ink_count)
  @ink_count = ink_count
  @areas = ink_areas.repainted(@areas, paints, ink_count)
  prove every inks: InkSet { ink_areas.total(@areas, inks) == @area_of(inks) } by {
    repainting_moves_areas(before.tiles(planes), @tiles(), paints, inks)
  }
}

pub spec fn are_repainted(tiles: [Tile], changed: [Tile], paints: [Paint]) -> Bool {
  changed.size == tiles.size and every column, tile in tiles {
    every pixel: Pixel {
      changed[column].paint_at(pixel) == repainted(tile.paint_at(pixel), paints)
    }
  }
}

fn repaint_all(edit old_paints: [Paint], paints: [Paint]) {
  claim every at, paint in old old_paints { old_paints[at] == repainted(paint, paints) }

  for edit paint in old_paints {
    if paint != paper { paint = paints[paint - 1] }
  }
}

// A PNG's rows are no further apart than this, even with a byte for each pixel.
pub type Stride = Int where 0 <= it <= 1 << 32

// `pixels` has an ink for each pixel of this band, in rows that start `stride` apart.
pub simd fn PackedBand.of(
  shape: Shape,
  band: Size,
  pixels: [Ink],
  stride: Stride,
  edit scratch: Band,
) -> PackedBand {
  claim result.shape == shape and result.number == band

  // Each ink has just its own pixels.
  claim every column, tile in result.tiles() {
    every pixel: Pixel {
      tile.paint_at(pixel) == paint_in(shape, band, pixels, stride, column, pixel)
    }
  }

  simd512.enable()
  var index = Index {}, areas = List<Int>()
  index.grounds.reserve_exact(column_count(shape))
  index.starts.reserve_exact(column_count(shape))
  scratch.planes.clear()
  scratch.planes.reserve(2 * column_count(shape))
  for column in 0..column_count(shape) {
    spec tiles = index.tiles(scratch.planes)

    invariant index.grounds.size == column and index.is_whole(scratch.planes)
    invariant every tile in tiles { tile.has_only(areas.size) }
    invariant every inks: InkSet {
      ink_areas.total(areas, inks) == tiles.sum(tile => tile.area_of(inks))
    }

    invariant every done, tile in tiles {
      every pixel: Pixel {
        tile.paint_at(pixel) == paint_in(shape, band, pixels, stride, done, pixel)
      }
    }

    skipped = overhang(shape, column)
    corner = pixels[tile_size * column + skipped - overhang(shape, 0)..]
    source = Source { corner, stride, rows: rows_in(shape, band), skipped }
    prove every pixel: Pixel {
      source.paint_at(pixel) == paint_in(shape, band, pixels, stride, column, pixel)
    } by {
      unfold source.paint_at(pixel)
      unfold paint_in(shape, band, pixels, stride, column, pixel)
    }

    spec (before, planes_before) = (index, scratch.planes)
    uncut = on_block(shape, band, column)
    ground = source.pack(uncut, edit index.paints, edit scratch.planes, edit areas)
    index.grounds.push(ground)
    index.starts.push(scratch.planes.size)
    proof one_more_tile(before, planes_before, index, scratch.planes, ground)
  }

  planes = Squeezed.of(scratch.planes, edit scratch.scratch)
  PackedBand { shape, number: band, ink_count: areas.size, index, planes, areas }
}

pub spec fn paint_in(
  shape: Shape,
  band: Int,
  pixels: [Ink],
  stride: Int,
  column: Int,
  pixel: Pixel,
) -> Paint {
  opaque
  at = pixel.y * stride + tile_size * column + pixel.x - margin(shape)
  if is_on_block(shape, band, column, pixel) and pixels.get(at) is some(ink) {
    paint_of(ink)
  } else {
    paper
  }
}

// A tile that isn't packed yet. `corner` starts at its first pixel that's on the block.
data Source { corner: [Ink], stride: Stride, rows: Int, skipped: Int }

spec fn Source.has(self, pixel: Pixel) -> Bool { pixel.y < @rows and pixel.x >= @skipped }

spec fn Source.paint_at(self, pixel: Pixel) -> Paint {
  opaque

  claim result == paper or @has(pixel)

  at = pixel.y * @stride + pixel.x - @skipped
  if @has(pixel) and @corner.get(at) is some(ink) { paint_of(ink) } else { paper }
}

// Adds the tile's planes and returns its ground. It takes the ink of the first pixel that's left,
// until none is.
inline fn Source.pack(
  self,
  uncut: Plane,
  edit paints: List<Paint>,
  edit planes: List<Plane>,
  edit areas: List<Int>,
) -> Paint {
  spec start = (old planes).size
  proved require paints.size == planes.size,
    every pixel: Pixel { is_set(uncut, pixel) == @has(pixel) }
  claim paints.size == planes.size
    and (old paints).is_prefix_of(paints)
    and (old planes).is_prefix_of(planes)
  claim areas.size >= (old areas).size
    and tile_from(start, result, paints, planes).has_only(areas.size)
  claim every pixel: Pixel {
    tile_from(start, result, paints, planes).paint_at(pixel) == @paint_at(pixel)
  }

  claim every inks: InkSet {
    ink_areas.total(areas, inks)
      == ink_areas.total(old areas, inks) + tile_from(start, result, paints, planes).area_of(inks)
  } by {
    all_is_taken(self, tile_from(start, result, paints, planes), inks)
  }

  var left = uncut, area_left = count_pixels(left), ink = @corner[0]
  var ground: Paint? = if area_left < tile_size * tile_size { paper } else { none }
  spec var taken = List<Paint>()
  proof tile.counts_none_or_all(uncut)
  prove every inks: InkSet { @area_outside(left, inks) == 0 }

  loop {
    spec so_far = tile_from(start, ground else paper, paints, planes)

    invariant areas.size >= (old areas).size and so_far.has_only(areas.size)
    invariant area_left == all_pixels().count(pixel => is_set(left, pixel))
    invariant not taken.has(paint_of(ink))
    invariant every pixel: Pixel {
      is_set(left, pixel) == (@has(pixel) and not taken.has(@paint_at(pixel)))
    }

    invariant if ground is none {
      planes.size == start and every pixel: Pixel { is_set(left, pixel) }
    }

    invariant every pixel: Pixel {
      is_set(left, pixel) or so_far.paint_at(pixel) == @paint_at(pixel)
    }

    invariant every inks: InkSet {
      ink_areas.total(areas, inks) == ink_areas.total(old areas, inks) + @area_outside(left, inks)
    }

    spec before = tile_from(start, ground else paper, paints, planes)
    plane = @plane_of(ink)
    area = count_pixels(plane)
    ink_areas.add(edit areas, ink, area)
    if ground is none {
      ground = paint_of(ink)
    } else {
      paints.push(paint_of(ink))
      planes.push(plane)
      proof tile.one_more_plane(before, tile_from(start, ground else paper, paints, planes))
    }

    spec rest = difference(left, plane)
    proof one_ink_is_taken(self, left, plane, rest, ink)
    proof tile.counts_none_or_all(rest)
    prove every pixel: Pixel {
      is_set(rest, pixel)
        or tile_from(start, ground else paper, paints, planes).paint_at(pixel) == @paint_at(pixel)
    }

    area_left -= area
    if area_left == 0 { break }
    left = difference(left, plane)
    spec taken = taken + [paint_of(ink)]
    ink = @first_ink(left)
  }

  ground else paper
}

inline fn Source.first_ink(self, left: Plane) -> Ink {
  claim any pixel: Pixel {
    is_set(left, pixel) and (not @has(pixel) or @paint_at(pixel) == paint_of(result))
  }

  top = masks.first_set_bit(masks.bitmask_x64(y => left[y] != 0))
  x = left[top].trailing_zeros()
  prove left[top] != 0 and is_set(left, Pixel { x, y: top })
  @corner[top * @stride + x - @skipped]
}

inline fn Source.plane_of(self, ink: Ink) -> Plane {
  require 1 <= @rows <= tile_size, 0 <= @skipped < tile_size
  claim every pixel: Pixel { is_set(result, pixel) == (@paint_at(pixel) == paint_of(ink)) }

  Source { corner, stride, rows, skipped } = self
  var plane = tile.empty_plane
  if (rows - 1) * stride + 64 <= corner.size {
    var start = 0
    for y in 0..rows {
      // This shows that every row is in range, so the loop needs no guard.
      invariant start == y * stride
      invariant @is_read_into(plane, y, ink)

      plane[y] = masks.bitmask_x64(x => corner[start + x] == ink)
      start += stride
    }
  } else {
    for y in 0..rows {
      invariant @is_read_into(plane, y, ink)

      plane[y] = masks.bitmask_x64(x => corner.get(y * stride + x) == ink)
    }
  }

  spec unshifted = plane
  for y in 0..tile_size { plane[y] = plane[y] <<% skipped }
  prove every pixel: Pixel {
    is_set(plane, pixel) == has_bit(unshifted[pixel.y], pixel.x - skipped)
  }

  plane
}
