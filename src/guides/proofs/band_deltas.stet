// Why sorting the tiles' deltas by row gives the deltas of the whole lines.
part of band_deltas

spec fn Lines.deltas(self) -> List<Int> { deltas_in(@bytes, tile_size * @size) }

// How many deltas come before a place in a line.
spec fn Lines.position(self, y: Int, place: Int) -> Int {
  opaque
  deltas_before(@bytes, y * @size + min(place, @size))
}

spec fn Lines.end_by(self, tiles: Size) -> Bool {
  every y in 0..tile_size { @position(y, first_place(tiles)) == @position(y, @size) }
}

spec fn Lines.has_right(self, sorted: [Delta], at: Int) -> Bool {
  0 <= at < sorted.size and @deltas().get(at) == sorted[at]
}

spec fn Lines.are_right(self, sorted: [Delta], ends: Ends) -> Bool {
  every y in 0..tile_size {
    every at in @position(y, 0)..ends[y] { @has_right(sorted, at) }
  }
}

// Whether each line's deltas are where they belong, up to this place in the line.
spec fn Lines.are_sorted(self, sorted: [Delta], ends: Ends, place: Int) -> Bool {
  @are_right(sorted, ends) and every y in 0..tile_size { ends[y] == @position(y, place) }
}

spec fn entries_in_row(rows: [u8], y: Int, end: Int) -> Int {
  if end <= 0 {
    0
  } else {
    entries_in_row(rows, y, end - 1) + Int(rows.get(end - 1) == y)
  }
}

// Whether an entry belongs where sorting will put it.
spec fn Lines.has_entry(self, entries: DeltaList, at: Int, first: Int, ends: Ends) -> Bool {
  opaque
  entries.rows.get(at) is some(y)
    and entries.places.get(at) is some(place)
    and entries.differences.get(at) is some(byte)
    and y < tile_size
    and @deltas().get(ends[y] + entries_in_row(entries.rows, y, at))
      == 256 * (Int(y) * @size + first + place) + byte
}

// How many tiles the first `count` spans go as far as.
spec fn Pending.end_of(self, count: Int) -> Size {
  if @spans.get(count - 1) is some(span) { Size(Int(span.tiles_before) + 1) } else { 0 }
}

spec fn Pending.end(self) -> Size { @end_of(@spans.size) }

spec fn Span.follows(self, tiles: Size, lines: Lines, listed: TileDeltas) -> Bool {
  lines.are_flat(tiles, @tiles_before)
    and lines.has_tile(@tiles_before, @bytes)
    and listed.has_tile(@start, @end, @bytes)
}

spec fn Pending.follows(self, lines: Lines, listed: TileDeltas) -> Bool {
  opaque
  (every at, span in @spans { span.follows(@end_of(at), lines, listed) })
    and every y in 0..tile_size {
      @row_counts[y] == lines.position(y, first_place(@end())) - lines.position(y, 1)
    }
}

proof fn earlier_deltas_come_first(bytes: [u8], start: Int, end: Int) {
  require 0 <= start <= end
  decreases end
  claim deltas_in(bytes, start).is_prefix_of(deltas_in(bytes, end))
  claim deltas_before(bytes, end) <= deltas_before(bytes, start) + end - start

  if start < end { earlier_deltas_come_first(bytes, start, end - 1) }
}

proof fn one_more_byte(lines: Lines, y: Offset, place: Int) {
  spec (byte, at) = (lines.byte(y, place), y * lines.size + place)

  require place >= 0

  claim lines.position(y, place + 1) == lines.position(y, place) + Int(byte != 0)
  claim byte == 0 or lines.deltas().get(lines.position(y, place)) == 256 * at + byte
}

proof fn lines_start_with_their_filters(lines: Lines) {
  require lines.are_whole()
  claim lines.position(0, 0) == 0
  claim every y in 0..tile_size {
    lines.position(y, 1) == lines.position(y, 0) + 1
      and lines.position(y + 1, 0) == lines.position(y, lines.size)
      and lines.deltas().get(lines.position(y, 0)) == 256 * (y * lines.size) + up_filter
  } by {
    one_more_byte(lines, y, 0)
  }
}

proof fn flat_tiles_add_nothing(lines: Lines, start: Size, end: Size, y: Offset) {
  require lines.are_flat(start, end)
  claim lines.position(y, first_place(end)) == lines.position(y, first_place(start))

  zeros_add_nothing(lines, y, first_place(start), first_place(end))
}

proof fn zeros_add_nothing(lines: Lines, y: Offset, start: Int, end: Int) {
  require 0 <= start <= end, every place in start..end { lines.byte(y, place) == 0 }
  decreases end
  claim lines.position(y, end) == lines.position(y, start)

  if start < end { zeros_add_nothing(lines, y, start, end - 1) }
}

pub proof fn a_flat_tile_can_be_skipped(deltas: BandDeltas, guide: Int, tiles: u32) {
  require deltas.has_reached(guide, tiles), deltas.wanted[guide].are_flat(tiles, Size(tiles + 1))
  claim deltas.has_reached(guide, Size(tiles + 1))
}

proof fn a_tile_of_zeros_is_flat(lines: Lines, start: Size, tiles: u32, bytes: [u8]) {
  spec first = first_place(tiles)

  require lines.are_flat(start, tiles),
    lines.has_tile(tiles, bytes),
    every byte in bytes { byte == 0 }

  claim lines.are_flat(start, Size(tiles + 1))

  prove every y in 0..tile_size {
    every place in first..first + row_bytes { lines.byte(y, place) == 0 }
  } by {
    prove bytes.get(row_bytes * y + place - first) == lines.byte(y, place)
  }
}

// How far along row y a tile's first `end` bytes go.
spec fn bytes_in_row(y: Int, end: Int) -> Int { min(max(end - row_bytes * y, 0), row_bytes) }

proof fn a_tiles_row_is_in_its_line(lines: Lines, tiles: Size, bytes: [u8], y: Offset, end: Int) {
  spec first = first_place(tiles)

  require lines.has_tile(tiles, bytes), 0 <= end <= row_bytes
  decreases end

  claim lines.position(y, first + end) - lines.position(y, first)
    == deltas_before(bytes, row_bytes * y + end) - deltas_before(bytes, row_bytes * y)

  if end > 0 { a_tiles_row_is_in_its_line(lines, tiles, bytes, y, end - 1) }
}

proof fn one_more_span(
  guide: Pending,
  longer: Pending,
  span: Span,
  counts: [u32; tile_size],
  lines: Lines,
  listed: TileDeltas,
) {
  require guide.follows(lines, listed),
    span.follows(guide.end(), lines, listed),
    tile_deltas.are_row_counts(counts, span.bytes)
  require identical(longer.spans, guide.spans + [span])
  require every y in 0..tile_size { longer.row_counts[y] == guide.row_counts[y] +% counts[y] }
  claim longer.follows(lines, listed) and longer.end() == span.tiles_before + 1

  end = first_place(longer.end())
  prove every y in 0..tile_size {
    longer.row_counts[y] == lines.position(y, end) - lines.position(y, 1)
  } by {
    flat_tiles_add_nothing(lines, guide.end(), span.tiles_before, y)
    a_tiles_row_is_in_its_line(lines, span.tiles_before, span.bytes, y, row_bytes)
    a_line_has_no_more_deltas_than_bytes(lines, y, end)
  }
}

proof fn a_line_has_no_more_deltas_than_bytes(lines: Lines, y: Offset, place: Int) {
  require place >= 1
  claim lines.position(y, place) - lines.position(y, 1) <= lines.size

  earlier_deltas_come_first(
    lines.bytes,
    y * lines.size + 1,
    y * lines.size + min(place, lines.size),
  )
}

proof fn all_are_pending(guide: Pending, lines: Lines, tiles: Size) {
  require lines.are_flat(guide.end(), tiles), first_place(tiles) >= lines.size
  claim lines.end_by(guide.end())

  prove every y in 0..tile_size {
    lines.position(y, first_place(guide.end())) == lines.position(y, lines.size)
  } by {
    flat_tiles_add_nothing(lines, guide.end(), tiles, y)
  }
}

proof fn entries_are_counted_by_row(
  entries: DeltaList,
  bytes: [u8],
  lines: Lines,
  tiles: Size,
  y: Offset,
  end: Int,
) {
  spec first = first_place(tiles)

  require entries.are_from(bytes, tile_bytes), lines.has_tile(tiles, bytes), 0 <= end <= tile_bytes
  decreases end

  claim lines.position(y, first) + entries_in_row(entries.rows, y, deltas_before(bytes, end))
    == lines.position(y, first + bytes_in_row(y, end))

  if end == 0 { return }
  at = end - 1
  entries_are_counted_by_row(entries, bytes, lines, tiles, y, at)
}

proof fn entries_belong(
  entries: DeltaList,
  bytes: [u8],
  lines: Lines,
  tiles: Size,
  ends: Ends,
  end: Int,
) {
  spec first = first_place(tiles)

  require entries.are_from(bytes, tile_bytes), lines.has_tile(tiles, bytes), 0 <= end <= tile_bytes
  require every y in 0..tile_size { ends[y] == lines.position(y, first) }
  decreases end

  claim every entry in 0..deltas_before(bytes, end) { lines.has_entry(entries, entry, first, ends) }

  if end == 0 { return }
  at = end - 1
  entries_belong(entries, bytes, lines, tiles, ends, at)
  entries_are_counted_by_row(entries, bytes, lines, tiles, at / row_bytes, at)
  one_more_byte(lines, at / row_bytes, first + at % row_bytes)
}

proof fn a_span_has_its_places(
  span: Span,
  tiles: Size,
  lines: Lines,
  listed: TileDeltas,
  ends: Ends,
) {
  spec first = first_place(span.tiles_before)

  require span.follows(tiles, lines, listed),
    every y in 0..tile_size { ends[y] == lines.position(y, first_place(tiles)) }

  claim span.start <= span.end <= listed.count
  claim every at in 0..span.end - span.start {
    lines.has_entry(listed.entries(span.start, span.end), at, first, ends)
  }

  claim every y in 0..tile_size {
    ends[y] + entries_in_row(listed.rows[span.start..span.end], y, span.end - span.start)
      == lines.position(y, first + row_bytes)
  } by {
    entries_are_counted_by_row(
      listed.entries(span.start, span.end),
      span.bytes,
      lines,
      span.tiles_before,
      y,
      tile_bytes,
    )
  }

  entries = listed.entries(span.start, span.end)
  prove every y in 0..tile_size { ends[y] == lines.position(y, first) } by {
    flat_tiles_add_nothing(lines, tiles, span.tiles_before, y)
  }

  entries_belong(entries, span.bytes, lines, span.tiles_before, ends, tile_bytes)
}

proof fn the_first_rows_are_right(lines: Lines, sorted: [Delta], ends: Ends, count: Int) {
  require lines.are_whole(), lines.are_sorted(sorted, ends, lines.size), 0 <= count <= tile_size
  decreases count
  claim every at in 0..lines.position(count, 0) { lines.has_right(sorted, at) }

  if count > 0 { the_first_rows_are_right(lines, sorted, ends, count - 1) }
}

proof fn the_first_rows_are_sorted(lines: Lines, sorted: [Delta], ends: Ends, count: Int) {
  spec size = count * lines.size

  require lines.are_whole(), lines.are_sorted(sorted, ends, lines.size), 1 <= count <= tile_size

  claim 0 <= size <= lines.bytes.size and lines.first(count) == lines.bytes[..size]
  claim 0 <= ends[count - 1] <= sorted.size
    and sorted[..ends[count - 1]] == deltas_in(lines.bytes, size)

  the_first_rows_are_right(lines, sorted, ends, count)
  earlier_deltas_come_first(lines.bytes, size, tile_size * lines.size)
}
