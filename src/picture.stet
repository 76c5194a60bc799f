// A picture as bands of tiles.
import parallel
import ./ink_areas
import ./band { Band, PackedBand, band_count }
import ./ink_set { Ink, InkSet }
import ./shape { Shape }
import ./tile { Paint, paper, tile_size }

// `areas[ink]` is the number of pixels that should end up in that ink.
pub type Picture {
  pub readonly shape: Shape,
  pub readonly bands: List<PackedBand>,
  pub readonly areas: List<Int>,
}

// Its inks go as far as the last that's used.
pub fn Picture.of(shape: Shape, take bands: List<PackedBand>) -> Picture {
  require bands.size == band_count(shape)

  var areas = List<Int>()
  for band in bands { ink_areas.add_all(edit areas, band.areas) }
  Picture { shape, bands, areas }
}

// `pixels` has an ink for each pixel, in rows from the top.
pub fn Picture.pack(shape: Shape, pixels: [Ink]) -> Picture {
  require pixels.size == shape.width * shape.height

  Picture.of(shape, parallel.filled_by(band_count(shape), band => {
    var scratch = Band()
    PackedBand.of(shape, band, pixels[band * tile_size * shape.width..], shape.width, edit scratch)
  }))
}

pub fn Picture.ink_count(self) -> Int { @areas.size }

pub fn Picture.area_of(self, inks: InkSet) -> Int { ink_areas.sum(@areas, inks) }

// The bands from `start` up to `end`.
pub data Part { start: Size, end: Size }

// Returns parts for the cores to share out. Each costs a little to start, but some are far busier
// than others, so there are several for each core.
pub fn Picture.parts(self) -> List<Part> {
  count = min(24, @bands.size.ceil_div(4))
  List.filled_by(count, at => Part {
    start: at * @bands.size / count,
    end: (at + 1) * @bands.size / count,
  })
}

// Changes each ink to `paints[ink]`, which is paper or one of `ink_count` new inks.
pub fn Picture.repaint(edit self, paints: [Paint], ink_count: Size) {
  proved require every paint in paints { paint <= ink_count }

  for edit band in @bands { band.repaint(paints, ink_count) }
  @areas = ink_areas.repainted(@areas, paints, ink_count)
  @areas.grow_to(ink_count, 0)
}
