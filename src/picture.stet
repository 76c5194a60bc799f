// A picture as bands of tiles.
//
// The tiles line up with the picture's top and right edges, since that's where a mirrored guide
// starts. Whatever they cover beyond its left and bottom edges is paper.
import masks
import parallel
import cpu/simd512
import ./ink_set { Ink, InkSet }
import ./shape { Shape }
import ./tile { Paint, Plane, Tile, count_pixels, difference, paint_of, paper, tile_size }

pub fn column_count(shape: Shape) -> Size { shape.width.ceil_div(tile_size) }

pub fn band_count(shape: Shape) -> Size { shape.height.ceil_div(tile_size) }

pub fn rows_in(shape: Shape, band: Size) -> Int { min(tile_size, shape.height - tile_size * band) }

// Returns the pixels of a tile that are on the block.
pub inline fn on_block(shape: Shape, band: Size, column: Size) -> Plane {
  rows = rows_in(shape, band)
  word = u64.max_value() <<% overhang(shape, column)
  var plane = tile.empty_plane
  for y in 0..tile_size {
    plane[y] = if y < rows { word } else { 0 }
  }

  plane
}

// How many of a tile's columns are left of the block.
fn overhang(shape: Shape, column: Size) -> Int {
  if column == 0 { -shape.width & 63 } else { 0 }
}

// The tile in a column has the paints and planes from `starts[column]` up to the next start.
// `areas` has each ink's number of pixels, as they were packed.
pub type Band {
  grounds: List<Paint> = [],
  starts: List<Size> = [0],
  paints: List<Paint> = [],
  planes: List<Plane> = [],
  areas: List<Int> = [],
}

// Returns a band with no tiles.
pub fn Band.new() -> Band { Band {} }

pub inline fn Band.tile(self, column: Size) -> Tile {
  (start, end) = (@starts[column], @starts[column + 1])
  Tile { ground: @grounds[column], paints: @paints[start..end], planes: @planes[start..end] }
}

// `pixels` has an ink for each pixel of this band, in rows that start `stride` apart.
pub simd fn Band.pack(shape: Shape, band: Size, pixels: [Ink], stride: Size) -> Band {
  simd512.enable()
  var packed = Band {}
  for column in 0..column_count(shape) {
    skipped = overhang(shape, column)
    corner = pixels[tile_size * column + skipped - overhang(shape, 0)..]
    var left = on_block(shape, band, column), top = 0
    var ground: Paint? = if count_pixels(left) < tile_size * tile_size { paper } else { none }
    while top < tile_size {
      ink = corner[top * stride + left[top].trailing_zeros() - skipped]
      plane = plane_of(corner, stride, rows_in(shape, band), skipped, ink)
      packed.areas.grow_to(Int(ink) + 1, 0)
      packed.areas[ink] += count_pixels(plane)
      if ground is none {
        ground = paint_of(ink)
      } else {
        packed.paints.push(paint_of(ink))
        packed.planes.push(plane)
      }

      left = difference(left, plane)
      top = masks.first_set_bit(masks.bitmask_x64(y => left[y] != 0))
    }

    packed.grounds.push(ground else paper)
    packed.starts.push(packed.planes.size)
  }

  packed.planes.shrink_to_fit()
  packed
}

// `corner` starts at the tile's first pixel that's on the block.
inline fn plane_of(corner: [Ink], stride: Size, rows: Int, skipped: Int, ink: Ink) -> Plane {
  require rows <= tile_size, 0 <= skipped < tile_size

  var plane = tile.empty_plane, start = 0
  for y in 0..rows {
    plane[y] = if start + 64 <= corner.size {
      masks.bitmask_x64(x => corner[start + x] == ink)
    } else {
      masks.bitmask_x64(x => corner.get(start + x) == ink)
    }

    start += stride
  }

  for y in 0..tile_size { plane[y] = plane[y] <<% skipped }
  plane
}

// `areas[ink]` is the number of pixels that should end up in that ink.
pub type Picture {
  pub readonly shape: Shape,
  pub readonly bands: List<Band>,
  pub readonly areas: List<Int>,
}

// Its inks go as far as the last that's used.
pub fn Picture.of(shape: Shape, take bands: List<Band>) -> Picture {
  require bands.size == band_count(shape)

  var areas = List<Int>()
  for band in bands {
    areas.grow_to(band.areas.size, 0)
    for ink, area in band.areas { areas[ink] += area }
  }

  Picture { shape, bands, areas }
}

// `pixels` has an ink for each pixel, in rows from the top.
pub fn Picture.pack(shape: Shape, pixels: [Ink]) -> Picture {
  require pixels.size == shape.width * shape.height

  Picture.of(shape, parallel.filled_by(band_count(shape), band => {
    Band.pack(shape, band, pixels[band * tile_size * shape.width..], shape.width)
  }))
}

pub fn Picture.ink_count(self) -> Int { @areas.size }

pub fn Picture.area_of(self, inks: InkSet) -> Int {
  var total = 0
  for ink, area in @areas {
    total += if inks.has(Ink(ink)) { area } else { 0 }
  }

  total
}

// The bands from `start` up to `end`.
pub data Part { start: Size, end: Size }

// Returns parts for the cores to share out. Each costs a little to start, but some are far busier
// than others, so there are several for each core.
pub fn Picture.parts(self) -> List<Part> {
  count = min(16, @bands.size.ceil_div(4))
  List.filled_by(count, at => Part {
    start: at * @bands.size / count,
    end: (at + 1) * @bands.size / count,
  })
}

// Changes each ink to `paints[ink]`, which is paper or one of `ink_count` new inks.
pub fn Picture.repaint(edit self, paints: [Paint], ink_count: Int) {
  for edit band in @bands {
    repaint_all(edit band.grounds, paints)
    repaint_all(edit band.paints, paints)
  }

  var areas = List.filled(ink_count, 0)
  for ink, area in @areas {
    if paints[ink] != paper { areas[paints[ink] - 1] += area }
  }

  @areas = areas
}

fn repaint_all(edit old_paints: [Paint], paints: [Paint]) {
  for edit paint in old_paints {
    if paint != paper { paint = paints[paint - 1] }
  }
}
