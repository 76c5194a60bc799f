// Gathers the deltas of a band's guides a tile at a time, and then writes them a row at a time. A
// delta is a byte that differs from the one above it, and a guide's PNG is made from just those.
part proofs/band_deltas

import cpu/simd512
import ../picture/tile { Offset, tile_size }
import ../png/sparse { Delta, StripWriter, delta_at, deltas_in, up_filter }
import ./marks { Marks, row_bytes, tile_bytes }
import ./tile_deltas { DeltaList, TileDeltas, deltas_before, deltas_in_row }

// The widest guide has half as many bytes in a line.
pub type LineSize = Int where 1 <= it <= 1 << 30

// What a guide's lines should be in one band. Each has `size` bytes.
pub spec data Lines { bytes: List<u8>, size: LineSize }

pub spec fn Lines.byte(self, y: Int, place: Int) -> u8 {
  opaque
  if place < @size { @bytes.get(y * @size + place) else 0 } else { 0 }
}

// Each line starts with its filter.
pub fn first_place(tiles_before: Size) -> Int { 1 + row_bytes * tiles_before }

// Whether these are the bytes of one of its tiles, in rows from the top.
pub spec fn Lines.has_tile(self, tiles_before: Size, bytes: [u8]) -> Bool {
  opaque
  every at in 0..tile_bytes {
    bytes.get(at) == @byte(at / row_bytes, first_place(tiles_before) + at % row_bytes)
  }
}

// Whether the tiles from `start` up to `end` have no deltas.
pub spec fn Lines.are_flat(self, start: Size, end: Size) -> Bool {
  opaque
  start <= end and every y in 0..tile_size {
    every place in first_place(start)..first_place(end) { @byte(y, place) == 0 }
  }
}

// One tile's deltas are from `start` up to `end`.
type Span { start: Size, end: Size, tiles_before: u32, bytes: ProofOnly<List<u8>> }

// A guide's tiles that have deltas, and how many those come to in each row.
type Pending { spans: List<Span> = [], row_counts: [u32; tile_size] = [0; tile_size] }

// Several guides often show a tile in the same way, and then they share its span. The last two
// lists are scratch space.
pub type BandDeltas {
  pub readonly line_size: LineSize,
  pub readonly wanted: ProofOnly<List<Lines>> = proof_only([]),
  guides: List<Pending> = [],
  listed: TileDeltas = TileDeltas(),
  sorted: List<Delta> = [],
  compressed: List<u8> = [],
}
  claim @wanted.size == @guides.size and every lines in @wanted { lines.size == @line_size }
  claim every at, guide in @guides { guide.follows(@wanted[at], @listed) }

pub fn BandDeltas.new(line_size: LineSize) -> BandDeltas { BandDeltas { line_size } }

// Whether a guide has all the deltas in this many of its tiles, from the left, and no others.
pub spec fn BandDeltas.has_reached(self, guide: Int, tiles: Size) -> Bool {
  0 <= guide < @guides.size and @wanted[guide].are_flat(@guides[guide].end(), tiles)
}

pub fn BandDeltas.start_band(edit self, guide_count: Size, wanted: ProofOnly<List<Lines>>) {
  proved require wanted.size == guide_count, every lines in wanted { lines.size == @line_size }
  claim @wanted == wanted and every guide in 0..guide_count { @has_reached(guide, 0) }

  @listed.clear()
  @wanted = wanted
  @guides.grow_to(guide_count, Pending {})
  @guides.truncate(guide_count)
  for edit guide in @guides {
    guide.spans.clear()
    guide.row_counts = [0; tile_size]
  }
}

// Adds the next tile to each guide from `first` up to `end`. It has `tiles_before` to its left in a
// guide, and those that haven't been added have no deltas.
pub simd fn BandDeltas.add(edit self, marks: Marks, tiles_before: u32, first: Size, end: Size) {
  spec bytes = tile_deltas.differences_in(marks)
  proved require every guide in first..end {
    @has_reached(guide, tiles_before) and @wanted[guide].has_tile(tiles_before, bytes)
  }

  claim every guide in first..end { @has_reached(guide, Size(tiles_before + 1)) }
  claim @leaves_the_others(old self, first, end)

  simd512.enable()
  if not marks.has_deltas() {
    prove every guide in first..end { @has_reached(guide, Size(tiles_before + 1)) } by {
      a_tile_of_zeros_is_flat(@wanted[guide], @guides[guide].end(), tiles_before, bytes)
    }

    return
  }

  start = @listed.count
  row_counts = @listed.add(marks)
  prove every at, guide in @guides { guide.follows(@wanted[at], @listed) }

  span = Span { start, end: @listed.count, tiles_before, bytes: proof_only(bytes) }
  for next in first..end {
    invariant every at, guide in @guides {
      guide.follows(@wanted[at], @listed)
        and guide.end()
          == if first <= at < next { tiles_before + 1 } else { (old @guides)[at].end() }
    }

    spec before = @guides[next]
    @guides[next].add(span, row_counts)
    proof one_more_span(before, @guides[next], span, row_counts, @wanted[next], @listed)
  }
}

pub spec fn BandDeltas.leaves_the_others(self, before: BandDeltas, first: Int, end: Int) -> Bool {
  @wanted == before.wanted
    and @line_size == before.line_size
    and every at, guide in @guides { first <= at < end or guide.end() == before.guides[at].end() }
}

inline fn Pending.add(edit self, span: Span, row_counts: [u32; tile_size]) {
  claim identical(@spans, old @spans + [span])
  claim every y in 0..tile_size { @row_counts[y] == (old @row_counts)[y] +% row_counts[y] }

  @spans.push(span)

  // These can't wrap, since a row has no more deltas than bytes.
  var totals = @row_counts
  for y in 0..tile_size { totals[y] = totals[y] +% row_counts[y] }
  @row_counts = totals
}

// Adds this many rows to each guide's writer, once all of its `tiles` have been added.
pub fn BandDeltas.write(
  edit self,
  row_count: Int,
  tiles: ProofOnly<Size>,
  edit writers: [StripWriter],
) {
  require 1 <= row_count <= tile_size
  proved require first_place(tiles) >= @line_size
  proved require every guide in 0..writers.size {
    @has_reached(guide, tiles) and @wanted[guide].are_whole()
  }

  claim every at, writer in writers {
    writer.lines == (old writers)[at].lines + @wanted[at].first(row_count)
  }

  for at, edit writer in writers {
    invariant every done in 0..at {
      writers[done].lines == (old writers)[done].lines + @wanted[done].first(row_count)
    }

    spec lines = @wanted[at]
    proof all_are_pending(@guides[at], lines, tiles)
    ends = @guides[at].sort(@listed, @line_size, proof_only(lines), edit @sorted)
    proof the_first_rows_are_sorted(lines, @sorted, ends, row_count)
    writer.add(
      row_count * @line_size,
      @sorted[..ends[row_count - 1]],
      proof_only(lines.bytes),
      edit @compressed,
    )
  }
}

pub spec fn Lines.are_whole(self) -> Bool {
  @bytes.size == tile_size * @size and every y in 0..tile_size { @byte(y, 0) == up_filter }
}

pub spec fn Lines.first(self, count: Int) -> List<u8> {
  opaque
  @bytes.first_items(max(count * @size, 0))
}

// Where each row's deltas end, in a list that's sorted by row.
type Ends = [Int; tile_size]

inline fn Pending.sort(
  self,
  listed: TileDeltas,
  line_size: LineSize,
  lines: ProofOnly<Lines>,
  edit sorted: List<Delta>,
) -> Ends {
  proved require lines.size == line_size,
    lines.are_whole(),
    @follows(lines, listed),
    lines.end_by(@end())
  claim lines.are_sorted(sorted, result, line_size)

  var ends = start_lines(@row_counts, line_size, lines, edit sorted)
  for at, span in @spans {
    // Each line is complete as far as the last span went.
    invariant lines.are_sorted(sorted, ends, first_place(@end_of(at)))

    proof a_span_has_its_places(span, @end_of(at), lines, listed, ends)
    Span { start, end, tiles_before, .. } = span
    add_to_rows(
      listed.rows[start..end],
      listed.places[start..end],
      listed.differences[start..end],
      line_size,
      first_place(tiles_before),
      lines,
      edit ends,
      edit sorted,
    )
  }

  ends
}

inline fn start_lines(
  row_counts: [u32; tile_size],
  line_size: LineSize,
  lines: ProofOnly<Lines>,
  edit sorted: List<Delta>,
) -> Ends {
  proved require lines.size == line_size, lines.are_whole()
  proved require every y in 0..tile_size {
    row_counts[y] == lines.position(y, line_size) - lines.position(y, 1)
  }

  claim lines.are_sorted(sorted, result, 1)

  proof lines_start_with_their_filters(lines)
  var ends = [0; tile_size], count = 0
  for y in 0..tile_size {
    invariant count == lines.position(y, 0)
      and every done in 0..y { ends[done] == lines.position(done, 1) }

    ends[y] = count + 1
    count += 1 + Int(row_counts[y])
  }

  sorted.grow_to(count, 0)
  for y in 0..tile_size {
    invariant every done in 0..y { lines.has_right(sorted, lines.position(done, 0)) }

    sorted[ends[y] - 1] = delta_at(y * line_size, up_filter)
  }

  ends
}

inline fn add_to_rows(
  rows: [u8],
  places: [u8],
  differences: [u8],
  line_size: LineSize,
  first: Int,
  lines: ProofOnly<Lines>,
  edit ends: Ends,
  edit sorted: [Delta],
) {
  spec entries = DeltaList { rows, places, differences }
  proved require lines.size == line_size, lines.are_right(sorted, ends)
  proved require every at in 0..rows.size { lines.has_entry(entries, at, first, ends) }
  claim lines.are_right(sorted, ends)
  claim every y in 0..tile_size {
    ends[y] == (old ends)[y] + entries_in_row(rows, y, rows.size)
  }

  for at, row in rows {
    invariant every y in 0..tile_size { ends[y] == (old ends)[y] + entries_in_row(rows, y, at) }

    sorted[ends[row]] = delta_at(Int(row) * line_size + first + places[at], differences[at])
    ends[row] += 1
  }
}
