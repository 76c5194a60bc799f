// Why some subsets need no counting.
part of near

spec fn is_absent(gauge: Gauge, column: Size, ink: Ink) -> Bool {
  opaque
  every pixel: Pixel {
    gauge.picture.paint_at(tile_size * column + pixel.x, tile_size * gauge.band + pixel.y)
      != paint_of(ink)
  }
}

proof fn the_others_are_carved(
  near: Near,
  gauge: Gauge,
  column: Size,
  carved: [Quad],
  set: InkSet,
) {
  require near.is_at(gauge, column)
  require every quad in carved {
    near.paper_quad == quad
      or any at, ink in near.inks { near.quads[at] == quad and not set.has(ink) }
  }

  require every at, ink in near.inks { set.has(ink) or carved.has(near.quads[at]) }
  require if near.paper_quad is some(quad) { carved.has(quad) }
  claim gauge.leaves(column, carved, set)

  prove every paint: tile.Paint {
    if paint != paper and gauge.is_near(column, paint) { near.inks.has(Ink(paint - 1)) }
  }
}

proof fn all_is_sturdy(gauge: Gauge, column: Size, inks: InkSet) {
  require gauge.has_tile(column), gauge.leaves(column, [], inks)
  claim sturdy_count(gauge, column, inks) == tile_size * tile_size

  block = Block { picture: gauge.picture, inks }
  prove every pixel: Pixel {
    block.is_sturdy(gauge.ridge, tile_size * column + pixel.x, tile_size * gauge.band + pixel.y)
  } by {
    gauges.uncarved_tiles_are_sturdy(gauge, column, inks, pixel.x, pixel.y)
  }

  tile.all_count_alike(
    pixel => block.is_sturdy(
      gauge.ridge,
      tile_size * column + pixel.x,
      tile_size * gauge.band + pixel.y,
    ),
    true,
  )
}

proof fn nothing_inside_is_raised(
  near: Near,
  gauge: Gauge,
  column: Size,
  subset: u64,
  inside: u64,
) {
  require near.is_at(gauge, column), subset & inside == 0
  require every at, ink in near.inks { has_bit(inside, at) or is_absent(gauge, column, ink) }
  claim near.is_count(0, gauge, column, subset)

  prove every inks: InkSet {
    if picks(subset, near.inks, inks) { sturdy_count(gauge, column, inks) == 0 }
  } by {
    block = Block { picture: gauge.picture, inks }
    prove every pixel: Pixel {
      not block.is_sturdy(
        gauge.ridge,
        tile_size * column + pixel.x,
        tile_size * gauge.band + pixel.y,
      )
    } by {
      (x, y) = (tile_size * column + pixel.x, tile_size * gauge.band + pixel.y)
      paint = gauge.picture.paint_at(x, y)
      blocks.sturdy_pixels_are_raised(block, gauge.ridge, x, y)
      gauges.a_tiles_own_paints_are_near(gauge, column, pixel.x, pixel.y)
      if paint != paper { unfold is_absent(gauge, column, Ink(paint - 1)) }
    }

    tile.all_count_alike(
      pixel => block.is_sturdy(
        gauge.ridge,
        tile_size * column + pixel.x,
        tile_size * gauge.band + pixel.y,
      ),
      false,
    )
  }
}

proof fn one_more_ink_was_no_help(near: Near, gauge: Gauge, column: Size, subset: Size, at: Size) {
  require near.is_at(gauge, column), at < min(56, near.inks.size), not has_bit(u64(subset), at)
  require near.is_count(0, gauge, column, u64(subset + (1 << at)))
  claim near.is_count(0, gauge, column, u64(subset))

  larger = u64(subset + (1 << at))
  prove every k in 0..64 { has_bit(larger, k) == (has_bit(u64(subset), k) or k == at) }
  unfold near.is_count(0, gauge, column, larger)
  prove every inks: InkSet {
    if picks(u64(subset), near.inks, inks) { sturdy_count(gauge, column, inks) == 0 }
  } by {
    more = inks.including(near.inks[at])
    prove picks(larger, near.inks, more)
    blocks.more_inks_are_sturdier(gauge.picture, inks, more, gauge.ridge, gauge.band, column)
  }
}

pub spec fn subset_of(inks: [Ink], set: InkSet) -> u64 {
  opaque

  require inks.size < 56
  decreases inks.size
  claim result < 1 << inks.size and picks(result, inks, set)

  if inks.is_empty() { return 0 }
  last = inks.size - 1
  subset_of(inks[..last], set) | if set.has(inks[last]) { u64(1) <<% last } else { 0 }
}
