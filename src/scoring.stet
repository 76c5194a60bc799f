// Counts the fragile pixels that each set of remaining inks would leave on the block.
//
// The picture is cut into bands of rows, which are small enough to stay in the cache while every
// set is scored, and which the cores share out.
import parallel
import ./ink_set { InkSet }
import ./order { Scores }
import ./picture { Picture, Plane, Side, count_pixels }
import ./ridges { Gauge }

// Many more parts than cores, because a band with few inks is far quicker than a busy one.
const parts = 64

// Whether a pixel is fragile depends on the rows within `ridge - 1` of it, so a band reads that
// many more on each side than it counts. Both are given as offsets of words in a plane.
data Band { read_start: Int, count_start: Int, count_end: Int, read_end: Int }

pub fn score_sets(picture: Picture, sets: [InkSet], ridge: Side) -> Scores {
  // The extra rows add no more than a third to the work.
  score_in_bands(picture, sets, ridge, max(64, 6 * ridge))
}

fn score_in_bands(picture: Picture, sets: [InkSet], ridge: Side, band_rows: Int) -> Scores {
  bands = bands_of(picture, ridge, band_rows)
  totals = parallel.fold(
    bands.size,
    min(parts, bands.size),
    List.filled(sets.size, 0),
    (edit totals, at) => score_band(picture, bands[at], sets, ridge, edit totals),
    (edit totals, take part) => {
      for at, count in part { totals[at] += count }
    },
  )

  var scores = Scores()
  for at, set in sets { scores[set] = totals[at] }
  scores
}

fn bands_of(picture: Picture, ridge: Side, band_rows: Int) -> List<Band> {
  height = picture.shape.height
  row_words = picture.shape.row_words()
  List.filled_by(height.ceil_div(band_rows), at => {
    top = at * band_rows
    bottom = min(top + band_rows, height)
    Band {
      read_start: max(top - (ridge - 1), 0) * row_words,
      count_start: top * row_words,
      count_end: bottom * row_words,
      read_end: min(bottom + (ridge - 1), height) * row_words,
    }
  })
}

// Adds the band's count for each set to that set's total.
fn score_band(picture: Picture, band: Band, sets: [InkSet], ridge: Side, edit totals: [Int]) {
  planes: List<[u64]> = picture.planes.map(plane => plane[band.read_start..band.read_end])
  absent = InkSet.of(InkSet.first(planes.size).list().filter(ink => count_pixels(planes[ink]) == 0))
  start = band.count_start - band.read_start
  end = band.count_end - band.read_start

  var gauge = Gauge.new(picture.shape, ridge), counts = Map<InkSet, Int>()
  var raised: Plane = List.filled(band.read_end - band.read_start, 0), raised_inks = InkSet.empty()
  for at, set in sets {
    // Sets that only differ by inks that the band lacks have the same count.
    inks = set.difference(absent)
    totals[at] += counts.get_or_insert_by(inks, () => {
      // No two planes share a pixel, so flipping one adds its ink or removes it. The sets come in
      // an order in which only a few inks change at a time.
      for ink in inks.difference(raised_inks).list() { flip(edit raised, planes[ink]) }
      for ink in raised_inks.difference(inks).list() { flip(edit raised, planes[ink]) }
      raised_inks = inks

      gauge.measure(raised)
      count_pixels(raised[start..end]) - count_pixels(gauge.sturdy[start..end])
    })
  }
}

simd fn flip(edit raised: [u64], plane: [u64]) {
  require plane.size == raised.size

  for at in 0..raised.size { raised[at] ^= plane[at] }
}
