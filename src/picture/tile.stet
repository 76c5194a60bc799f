// A square of the picture, which has a bit plane for just the paints that are in it.
part proofs/tile

import ./ink_set { Ink, InkSet }

pub const tile_size = 64

// A word for each row, from the top. Column x is bit x.
pub type Plane = [u64; tile_size]

pub const empty_plane: Plane = [0; tile_size]
pub const full_plane: Plane = [u64.max_value(); tile_size]

// A tile's rows are handled in eights, which are numbered from the top.
pub type Rows = [u64; 8]
pub type Eight = Int where 0 <= it < 8

// What a pixel should end up as, which is paper or an ink.
pub type Paint = u16 where it <= 256

pub const paper: Paint = 0

pub fn paint_of(ink: Ink) -> Paint { u16(ink) + 1 }

pub fn is_among(paint: Paint, inks: InkSet) -> Bool { paint != paper and inks.has(Ink(paint - 1)) }

// A pixel has the paint of the last plane that has it, or else `ground`. So most of a flat
// picture's tiles need one plane or none.
pub data Tile { ground: Paint, paints: [Paint], planes: [Plane] } where paints.size == planes.size

// Returns the pixels that have any of these inks.
pub inline fn Tile.pixels_of(self, inks: InkSet) -> Plane {
  claim every pixel: Pixel { is_set(result, pixel) == is_among(@paint_at(pixel), inks) }

  var pixels = [word_of(is_among(@ground, inks)); tile_size]
  for at, plane in @planes {
    invariant every pixel: Pixel {
      is_set(pixels, pixel) == is_among(@paint_after(at, pixel), inks)
    }

    word = word_of(is_among(@paints[at], inks))
    for y in 0..tile_size { pixels[y] = (pixels[y] & ~plane[y]) | (word & plane[y]) }
  }

  pixels
}

// Returns the same for just the bottom row.
pub inline fn Tile.last_row_of(self, inks: InkSet) -> u64 {
  claim every x: Offset {
    has_bit(result, x) == is_among(@paint_at(Pixel { x, y: 63 }), inks)
  }

  var row = word_of(is_among(@ground, inks))
  for at, plane in @planes {
    invariant every x: Offset {
      has_bit(row, x) == is_among(@paint_after(at, Pixel { x, y: 63 }), inks)
    }

    row = (row & ~plane[63]) | (word_of(is_among(@paints[at], inks)) & plane[63])
  }

  row
}

fn word_of(is_full: Bool) -> u64 {
  if is_full { u64.max_value() } else { 0 }
}

pub inline fn union(plane: Plane, added: Plane) -> Plane {
  claim every y in 0..tile_size { result[y] == plane[y] | added[y] }
  claim every pixel: Pixel {
    is_set(result, pixel) == (is_set(plane, pixel) or is_set(added, pixel))
  }

  var pixels = plane
  for y in 0..tile_size { pixels[y] |= added[y] }
  pixels
}

pub inline fn difference(plane: Plane, removed: Plane) -> Plane {
  claim every pixel: Pixel {
    is_set(result, pixel) == (is_set(plane, pixel) and not is_set(removed, pixel))
  }

  var pixels = plane
  for y in 0..tile_size { pixels[y] &= ~removed[y] }
  pixels
}

pub inline fn is_full(plane: Plane) -> Bool {
  claim result == (plane == full_plane)

  var shared = u64.max_value()
  for y in 0..tile_size { shared &= plane[y] }

  shared == u64.max_value()
}

pub inline fn count_pixels(plane: Plane) -> Int {
  claim result == all_pixels().count(pixel => is_set(plane, pixel))

  var count = 0
  for y in 0..tile_size {
    invariant count == all_pixels()[..tile_size * y].count(pixel => is_set(plane, pixel))

    proof count_along_row(plane, y, tile_size)
    count += plane[y].count_ones()
  }

  count
}

// Claims name a pixel by its place in a tile.
pub data Pixel { x: Offset, y: Offset }

pub type Offset = Int where 0 <= it < tile_size

// Each pixel of a tile, in rows from the top.
pub spec fn all_pixels() -> List<Pixel> {
  opaque

  claim result.size == tile_size * tile_size

  range_list(0, tile_size * tile_size).map(at => Pixel { x: at % tile_size, y: at / tile_size })
}

pub spec fn is_set(plane: Plane, pixel: Pixel) -> Bool { has_bit(plane[pixel.y], pixel.x) }

pub spec fn Tile.paint_at(self, pixel: Pixel) -> Paint { @paint_after(@planes.size, pixel) }

// Whether each of its paints is paper or one of the first `ink_count` inks.
pub spec fn Tile.has_only(self, ink_count: Int) -> Bool {
  @ground <= ink_count and every paint in @paints { paint <= ink_count }
}

// What a paint becomes when each ink is changed to `paints[ink]`.
pub spec fn repainted(paint: Paint, paints: [Paint]) -> Paint {
  paints.get(Int(paint) - 1) else paper
}

pub spec fn Tile.area_of(self, inks: InkSet) -> Int {
  all_pixels().count(pixel => is_among(@paint_at(pixel), inks))
}

// A pixel's paint, going by just the first `count` planes.
pub spec fn Tile.paint_after(self, count: Int, pixel: Pixel) -> Paint {
  if count <= 0 or count > @planes.size { return @ground }
  if is_set(@planes[count - 1], pixel) {
    @paints[count - 1]
  } else {
    @paint_after(count - 1, pixel)
  }
}
