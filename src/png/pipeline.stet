// Reads a PNG's pixels straight into tiles, on several cores, unless it's interlaced.
//
// Each batch of bands goes through three jobs. Scanning reads its tokens. Scouting expands them,
// but only to find what the next batch starts from. Packing expands them again, and makes the
// tiles. The first two have to take the batches in order, but any number can be packed at once.
// Expanding twice is quicker than passing the pixels from one core's cache to another's.
import parallel
import ../picture/band { Band, PackedBand, band_count, rows_in }
import ../picture/picture { Part, Picture }
import ../picture/shape { Shape }
import ../picture/tile { tile_size }
import ./adler { Adler }
import ./chunks { Depth }
import ./lines { line_size, unfilter, widen }
import ./tokens { Scanner, Token }
import ./window { Window }
import ./zlib { Corrupt }

// More would only fill memory, if one kind of job ran ahead of the others.
const max_open_batches = 8

// `batch_size` is roughly how many bytes a batch expands to.
pub fn read_picture(
  take stream: List<u8>,
  shape: Shape,
  depth: Depth,
  batch_size: Int = 1 << 20,
) -> Picture fails Corrupt {
  layout = Layout { shape, depth, line_size: line_size(shape.width, depth) }
  start = Agenda {
    batch_bands: batch_size.ceil_div(tile_size * layout.line_size),
    scanner: Scanner(stream, shape.height * layout.line_size),
    scout: Scout {
      expander: Expander { window: Window(), above: List.filled(layout.line_size - 1, 0) },
    },
    band_count: band_count(shape),
  }

  at_once = min(max_open_batches, band_count(shape).ceil_div(start.batch_bands))
  Agenda { scanner, packed, has_failed, .. } = parallel.work_through(
    start,
    at_once,
    (edit agenda) => agenda.next_job(),
    (take job) => run(job, layout) catch _ { :failed },
    (edit agenda, take outcome) => agenda.record(outcome),
  )

  if has_failed { fail Corrupt {} }
  var bands = List<PackedBand>(), whole = Adler()
  for Packed { tiles, sum, .. } in take packed.sorted_by(done => done.band) {
    bands.push(tiles)
    whole = whole.then(sum)
  }

  (scanner else panic("a job still has the scanner")).finish(whole)
  Picture.of(shape, bands)
}

data Layout { shape: Shape, depth: Depth, line_size: Int }

fn Layout.size_of(self, band: Size) -> Int { rows_in(@shape, band) * @line_size }

// It has the tokens of each band from `first_band` on.
data Batch { first_band: Size, tokens: List<List<Token>> }

// All that the next lines depend on.
data Expander { window: Window, above: List<u8> }

// Puts the next `size` bytes of lines in `buffer`, unfiltered, and returns where they start. `look`
// sees them while they're still filtered.
fn Expander.expand(
  edit self,
  scanned: [Token],
  size: Int,
  edit buffer: List<u8>,
  look: fn([u8]),
) -> Int {
  start = @window.expand(scanned, size, edit buffer)
  look(buffer[start..start + size])
  unfilter(edit buffer[start..start + size], edit @above)
  start
}

type Scout { expander: Expander, lines: List<u8> = [] }

// Scratch space, which each packing job hands on to a later one.
type Buffers { lines: List<u8> = [], pixels: List<u8> = [], tiles: Band = Band() }

data Packed { band: Size, tiles: PackedBand, sum: Adler }

type Job = scan(Scanner, Part) | scout(Scout, Batch) | pack(Expander, Batch, Buffers)

type Outcome =
  | scanned(Scanner, Batch)
  | scouted(Scout, start: Expander, Batch)
  | packed(List<Packed>, Buffers)
  | failed

// `scanner` and `scout` are none while a job has them.
type Agenda {
  batch_bands: Int,
  scanner: Scanner?,
  scout: Scout?,
  band_count: Size,
  next_band: Size = 0,
  open_batches: Int = 0,
  to_scout: Deque<Batch> = Deque(),
  to_pack: Deque<(Expander, Batch)> = Deque(),
  packed: List<Packed> = [],
  spare: List<Buffers> = [],
  has_failed: Bool = false,
}

fn Agenda.next_job(edit self) -> Job? {
  if @has_failed { return none }

  may_scan = @next_band < @band_count and @open_batches < max_open_batches
  if may_scan and @scanner.take() is some(scanner) {
    part = Part { start: @next_band, end: min(@next_band + @batch_bands, @band_count) }
    @next_band = part.end
    @open_batches += 1
    return :scan(scanner, part)
  }

  if not @to_scout.is_empty() and @scout.take() is some(scout) {
    return :scout(scout, @to_scout.pop_front() else panic("there's no batch to scout"))
  }

  (start, batch) = try @to_pack.pop_front()
  :pack(start, batch, @spare.pop() else Buffers {})
}

fn Agenda.record(edit self, take outcome: Outcome) {
  match take outcome {
    :scanned(scanner, batch) => {
      @scanner = scanner
      @to_scout.push_back(batch)
    }
    :scouted(scout, start, batch) => {
      @scout = scout
      @to_pack.push_back((start, batch))
    }
    :packed(packed, buffers) => {
      @packed.append(packed)
      @spare.push(buffers)
      @open_batches -= 1
    }
    :failed => @has_failed = true
  }
}

fn run(take job: Job, layout: Layout) -> Outcome {
  match take job {
    :scan(scanner, part) => scan(scanner, part, layout)
    :scout(scout, batch) => scout_ahead(scout, batch, layout)
    :pack(expander, batch, buffers) => pack(expander, batch, buffers, layout)
  }
}

fn scan(take scanner: Scanner, part: Part, layout: Layout) -> Outcome {
  var batch = Batch { first_band: part.start, tokens: List.filled(part.end - part.start, []) }
  for at, edit scanned in batch.tokens {
    scanner.read(layout.size_of(part.start + at), edit scanned)
  }

  :scanned(scanner, batch)
}

fn scout_ahead(take scout: Scout, take batch: Batch, layout: Layout) -> Outcome {
  start = copy scout.expander
  for at, scanned in batch.tokens {
    _ = scout.expander.expand(
      scanned,
      layout.size_of(batch.first_band + at),
      edit scout.lines,
      _ => {},
    )
  }

  :scouted(scout, start, batch)
}

fn pack(take expander: Expander, batch: Batch, take buffers: Buffers, layout: Layout) -> Outcome {
  var packed = List<Packed>(), sum = Adler()
  for at, scanned in batch.tokens {
    band = batch.first_band + at
    size = layout.size_of(band)
    start =
      expander.expand(scanned, size, edit buffers.lines, filtered => { sum = Adler.of(filtered) })
    bytes = buffers.lines[start..start + size]

    // The filters' bytes are widened too, and then skipped.
    per_byte = 8 / layout.depth
    if per_byte > 1 { widen(bytes, layout.depth, edit buffers.pixels) }
    pixels = if per_byte > 1 { buffers.pixels[per_byte..] } else { buffers.lines[start + 1..] }
    tiles =
      PackedBand.of(layout.shape, band, pixels, per_byte * layout.line_size, edit buffers.tiles)
    packed.push(Packed { band, tiles, sum })
  }

  :packed(packed, buffers)
}
