// A picture as bands of tiles.
part proofs/picture

import parallel
import ./band { Band, PackedBand, are_repainted, band_count, column_count, margin }
import ./ink_areas
import ./ink_set { Ink, InkSet }
import ./shape { Shape }
import ./tile { Paint, Pixel, Tile, paint_of, paper, repainted, tile_size }

// `areas[ink]` is the number of pixels that should end up in that ink.
pub type Picture {
  pub readonly shape: Shape,
  pub readonly bands: List<PackedBand>,
  pub readonly areas: List<Int>,
}
  claim @bands.size == band_count(@shape)
  claim every at, band in @bands {
    band.shape == @shape and band.number == at and band.ink_count <= @areas.size
  }
  claim every inks: InkSet {
    ink_areas.total(@areas, inks) == @bands.sum(band => band.area_of(inks))
  }

// What a pixel should end up as. Claims count x from the left edge of the tiles, so the block's own
// left edge is at `margin(shape)`.
pub spec fn Picture.paint_at(self, x: Int, y: Int) -> Paint {
  opaque

  if not (0 <= x < tile_size * column_count(@shape) and 0 <= y < tile_size * @bands.size) {
    return paper
  }

  @bands[y / tile_size].tiles()[x / tile_size]
    .paint_at(Pixel { x: x % tile_size, y: y % tile_size })
}

pub spec fn Picture.is_on_block(self, x: Int, y: Int) -> Bool {
  0 <= x - margin(@shape) < @shape.width and 0 <= y < @shape.height
}

// Every pixel is paper or has one of the picture's inks, and every inked pixel is on the block.
pub proof fn inks_are_on_the_block(picture: Picture, x: Int, y: Int) {
  claim picture.paint_at(x, y) <= picture.ink_count()
  claim picture.paint_at(x, y) == paper or picture.is_on_block(x, y)

  if 0 <= x < tile_size * column_count(picture.shape) and 0 <= y < tile_size * picture.bands.size {
    packed = picture.bands[y / tile_size].tiles()[x / tile_size]
    tile.has_no_other_paint(packed, picture.ink_count(), Pixel {
      x: x % tile_size,
      y: y % tile_size,
    })
  }
}

// Its inks go as far as the last that's used.
pub fn Picture.of(shape: Shape, take bands: List<PackedBand>) -> Picture {
  require bands.size == band_count(shape)
  require every at, band in bands { band.shape == shape and band.number == at }
  claim result.shape == shape and identical(result.bands, old bands)

  areas = areas_of(bands, bands.map(band => band.ink_count).max() else 0)
  Picture { shape, bands, areas }
}

fn areas_of(bands: [PackedBand], ink_count: Size) -> List<Int> {
  proved require every band in bands { band.ink_count <= ink_count }
  claim result.size == ink_count
  claim every inks: InkSet {
    ink_areas.total(result, inks) == bands.sum(band => band.area_of(inks))
  }

  var areas = ink_areas.zeros(ink_count)
  for next in bands { ink_areas.add_all(edit areas, next.areas) }

  areas
}

// `pixels` has an ink for each pixel, in rows from the top.
pub fn Picture.pack(shape: Shape, pixels: [Ink]) -> Picture {
  require pixels.size == shape.width * shape.height
  claim result.shape == shape
  claim every y in 0..shape.height {
    every x in 0..shape.width {
      result.paint_at(margin(shape) + x, y) == paint_of(pixels[y * shape.width + x])
    }
  } by {
    packing_keeps_each_pixel(result, pixels, x, y)
  }

  Picture.of(shape, parallel.filled_by(band_count(shape), band => pack_band(shape, band, pixels)))
}

fn pack_band(shape: Shape, number: Size, pixels: [Ink]) -> PackedBand {
  claim is_packed_from(result, pixels)

  var scratch = Band()
  PackedBand.of(
    shape,
    number,
    pixels[number * tile_size * shape.width..],
    shape.width,
    edit scratch,
  )
}

pub fn Picture.open(self, number: Size, edit band: Band) {
  claim number < @bands.size and @has_tiles(number, band.tiles())

  @bands[number].open(edit band)
}

// Whether these are the tiles of one of its bands.
pub spec fn Picture.has_tiles(self, band: Int, tiles: [Tile]) -> Bool {
  tiles.size == column_count(@shape)
    and every column, packed in tiles { @has_tile(band, column, packed) }
}

pub spec fn Picture.has_tile(self, band: Int, column: Int, packed: Tile) -> Bool {
  packed.has_only(@ink_count()) and every pixel: Pixel {
    packed.paint_at(pixel) == @paint_at(tile_size * column + pixel.x, tile_size * band + pixel.y)
  }
}

pub fn Picture.ink_count(self) -> Int { @areas.size }

pub fn Picture.area_of(self, inks: InkSet) -> Int {
  claim result == @bands.sum(band => band.area_of(inks))

  ink_areas.sum(@areas, inks)
}

// The bands from `start` up to `end`.
pub data Part { start: Size, end: Size }

// Whether the parts have each of this many bands once, in order.
pub spec fn are_parts_of(parts: [Part], bands: Int) -> Bool {
  parts.size > 0
    and parts[0].start == 0
    and parts[parts.size - 1].end == bands
    and every at, part in parts {
      part.start <= part.end and (at == 0 or parts[at - 1].end == part.start)
    }
}

// Returns parts for the cores to share out. Each costs a little to start, but some are far busier
// than others, so there are several for each core.
pub fn Picture.parts(self) -> List<Part> {
  claim are_parts_of(result, @bands.size)

  count = min(24, @bands.size.ceil_div(4))
  List.filled_by(count, at => Part {
    start: at * @bands.size / count,
    end: (at + 1) * @bands.size / count,
  })
}

// Changes each ink to `paints[ink]`, which is paper or one of `ink_count` new inks.
pub fn Picture.repaint(edit self, paints: [Paint], ink_count: Size) {
  proved require every paint in paints { paint <= ink_count }
  claim @shape == old @shape and @ink_count() == ink_count
  claim every x: Int {
    every y: Int {
      @paint_at(x, y) == repainted((old self).paint_at(x, y), paints)
    }
  }

  for at, edit band in @bands {
    invariant every done in 0..at {
      (was, now) = ((old @bands)[done], @bands[done])
      now.shape == @shape
        and now.number == done
        and now.ink_count == ink_count
        and are_repainted(was.tiles(), now.tiles(), paints)
    }

    band.repaint(paints, ink_count)
  }

  @areas = areas_of(@bands, ink_count)
}
