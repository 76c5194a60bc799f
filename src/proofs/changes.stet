// Why sorting the tiles' changes by row gives the changes of the whole lines.
part of changes

spec fn Lines.changes(self) -> List<Int> { changes_in(@bytes, tile_size * @size) }

// How many changes come before a place in a line.
spec fn Lines.position(self, y: Int, place: Int) -> Int {
  opaque
  changes_before(@bytes, y * @size + min(place, @size))
}

spec fn Lines.end_by(self, tiles: Size) -> Bool {
  every y in 0..tile_size { @position(y, first_place(tiles)) == @position(y, @size) }
}

spec fn Lines.has_right(self, sorted: [Change], at: Int) -> Bool {
  0 <= at < sorted.size and @changes().get(at) == sorted[at]
}

spec fn Lines.are_right(self, sorted: [Change], ends: Ends) -> Bool {
  every y in 0..tile_size {
    every at in @position(y, 0)..ends[y] { @has_right(sorted, at) }
  }
}

// Whether each line's changes are where they belong, up to this place in the line.
spec fn Lines.are_sorted(self, sorted: [Change], ends: Ends, place: Int) -> Bool {
  @are_right(sorted, ends) and every y in 0..tile_size { ends[y] == @position(y, place) }
}

spec fn entries_in_row(rows: [u8], y: Int, end: Int) -> Int {
  if end <= 0 {
    0
  } else {
    entries_in_row(rows, y, end - 1) + Int(rows.get(end - 1) == y)
  }
}

// Whether an entry belongs where sorting will put it.
spec fn Lines.has_entry(self, entries: Entries, at: Int, first: Int, ends: Ends) -> Bool {
  opaque
  entries.rows.get(at) is some(y)
    and entries.places.get(at) is some(place)
    and entries.differences.get(at) is some(byte)
    and y < tile_size
    and @changes().get(ends[y] + entries_in_row(entries.rows, y, at))
      == 256 * (Int(y) * @size + first + place) + byte
}

// How many tiles the first `count` spans go as far as.
spec fn Pending.end_of(self, count: Int) -> Size {
  if @spans.get(count - 1) is some(span) { Size(Int(span.tiles_before) + 1) } else { 0 }
}

spec fn Pending.end(self) -> Size { @end_of(@spans.size) }

spec fn Span.follows(self, tiles: Size, lines: Lines, listed: Found) -> Bool {
  lines.are_flat(tiles, @tiles_before)
    and lines.has_tile(@tiles_before, @bytes)
    and listed.has_tile(@start, @end, @bytes)
}

spec fn Pending.follows(self, lines: Lines, listed: Found) -> Bool {
  opaque
  (every at, span in @spans { span.follows(@end_of(at), lines, listed) })
    and every y in 0..tile_size {
      @row_counts[y] == lines.position(y, first_place(@end())) - lines.position(y, 1)
    }
}

proof fn earlier_changes_come_first(bytes: [u8], start: Int, end: Int) {
  require 0 <= start <= end
  decreases end
  claim changes_in(bytes, start).is_prefix_of(changes_in(bytes, end))
  claim changes_before(bytes, end) <= changes_before(bytes, start) + end - start

  unfold changes_in(bytes, end)
  if start < end { earlier_changes_come_first(bytes, start, end - 1) }
}

proof fn one_more_byte(lines: Lines, y: Offset, place: Int) {
  spec (byte, at) = (lines.byte(y, place), y * lines.size + place)

  require place >= 0

  claim lines.position(y, place + 1) == lines.position(y, place) + Int(byte != 0)
  claim byte == 0 or lines.changes().get(lines.position(y, place)) == 256 * at + byte

  unfold lines.byte(y, place)
  unfold lines.position(y, place)
  unfold lines.position(y, place + 1)
  if place < lines.size {
    unfold changes_in(lines.bytes, at + 1)
    earlier_changes_come_first(lines.bytes, at + 1, tile_size * lines.size)
  }
}

proof fn lines_start_with_their_filters(lines: Lines) {
  require lines.are_whole()
  claim lines.position(0, 0) == 0 by { unfold lines.position(0, 0) }
  claim every y in 0..tile_size {
    lines.position(y, 1) == lines.position(y, 0) + 1
      and lines.position(y + 1, 0) == lines.position(y, lines.size)
      and lines.changes().get(lines.position(y, 0)) == 256 * (y * lines.size) + up_filter
  } by {
    one_more_byte(lines, y, 0)
    unfold lines.position(y + 1, 0)
    unfold lines.position(y, lines.size)
  }
}

proof fn flat_tiles_add_nothing(lines: Lines, start: Size, end: Size, y: Offset) {
  require lines.are_flat(start, end)
  claim lines.position(y, first_place(end)) == lines.position(y, first_place(start))

  unfold lines.are_flat(start, end)
  zeros_add_nothing(lines, y, first_place(start), first_place(end))
}

proof fn zeros_add_nothing(lines: Lines, y: Offset, start: Int, end: Int) {
  require 0 <= start <= end, every place in start..end { lines.byte(y, place) == 0 }
  decreases end
  claim lines.position(y, end) == lines.position(y, start)

  if start < end {
    zeros_add_nothing(lines, y, start, end - 1)
    one_more_byte(lines, y, end - 1)
  }
}

proof fn nothing_is_pending(guide: Pending, lines: Lines, listed: Found) {
  require guide.spans.is_empty(), every count in guide.row_counts { count == 0 }
  claim guide.follows(lines, listed) and lines.are_flat(0, 0)

  unfold guide.follows(lines, listed)
  unfold lines.are_flat(0, 0)
}

pub proof fn a_flat_tile_can_be_skipped(changes: Changes, guide: Int, tiles: u32) {
  require changes.has_reached(guide, tiles), changes.wanted[guide].are_flat(tiles, Size(tiles + 1))
  claim changes.has_reached(guide, Size(tiles + 1))

  flat_tiles_join(changes.wanted[guide], changes.guides[guide].end(), tiles, Size(tiles + 1))
}

proof fn flat_tiles_join(lines: Lines, start: Size, middle: Size, end: Size) {
  require lines.are_flat(start, middle), lines.are_flat(middle, end)
  claim lines.are_flat(start, end)

  unfold lines.are_flat(start, middle)
  unfold lines.are_flat(middle, end)
  unfold lines.are_flat(start, end)
}

proof fn a_tile_of_zeros_is_flat(lines: Lines, start: Size, tiles: u32, bytes: [u8]) {
  spec first = first_place(tiles)

  require lines.are_flat(start, tiles),
    lines.has_tile(tiles, bytes),
    every byte in bytes { byte == 0 }

  claim lines.are_flat(start, Size(tiles + 1))

  unfold lines.has_tile(tiles, bytes)
  prove every y in 0..tile_size {
    every place in first..first + row_bytes { lines.byte(y, place) == 0 }
  } by {
    prove bytes.get(row_bytes * y + place - first) == lines.byte(y, place)
  }

  unfold lines.are_flat(tiles, Size(tiles + 1))
  flat_tiles_join(lines, start, tiles, Size(tiles + 1))
}

proof fn later_tiles_do_no_harm(guide: Pending, lines: Lines, listed: Found, more: Found) {
  require guide.follows(lines, listed), more.extends(listed)
  claim guide.follows(lines, more)

  unfold guide.follows(lines, listed)
  prove every span in guide.spans { more.has_tile(span.start, span.end, span.bytes) } by {
    unfold listed.has_tile(span.start, span.end, span.bytes)
    prove more.entries(span.start, span.end) == listed.entries(span.start, span.end)
    unfold more.has_tile(span.start, span.end, span.bytes)
  }

  unfold guide.follows(lines, more)
}

// How far along row y a tile's first `end` bytes go.
spec fn bytes_in_row(y: Int, end: Int) -> Int { min(max(end - row_bytes * y, 0), row_bytes) }

proof fn a_tiles_row_is_in_its_line(lines: Lines, tiles: Size, bytes: [u8], y: Offset, end: Int) {
  spec first = first_place(tiles)

  require lines.has_tile(tiles, bytes), 0 <= end <= row_bytes
  decreases end

  claim lines.position(y, first + end) - lines.position(y, first)
    == changes_before(bytes, row_bytes * y + end) - changes_before(bytes, row_bytes * y)

  if end > 0 {
    a_tiles_row_is_in_its_line(lines, tiles, bytes, y, end - 1)
    unfold lines.has_tile(tiles, bytes)
    prove bytes.get(row_bytes * y + end - 1) == lines.byte(y, first + end - 1)
    one_more_byte(lines, y, first + end - 1)
    unfold changes_in(bytes, row_bytes * y + end)
  }
}

proof fn one_more_span(
  guide: Pending,
  longer: Pending,
  span: Span,
  counts: [u32; tile_size],
  lines: Lines,
  listed: Found,
) {
  require guide.follows(lines, listed),
    span.follows(guide.end(), lines, listed),
    finding.are_row_counts(counts, span.bytes)
  require identical(longer.spans, guide.spans + [span])
  require every y in 0..tile_size { longer.row_counts[y] == guide.row_counts[y] +% counts[y] }
  claim longer.follows(lines, listed) and longer.end() == span.tiles_before + 1

  end = first_place(longer.end())
  unfold guide.follows(lines, listed)
  prove every y in 0..tile_size {
    longer.row_counts[y] == lines.position(y, end) - lines.position(y, 1)
  } by {
    flat_tiles_add_nothing(lines, guide.end(), span.tiles_before, y)
    a_tiles_row_is_in_its_line(lines, span.tiles_before, span.bytes, y, row_bytes)
    a_line_has_no_more_changes_than_bytes(lines, y, end)
  }

  prove every at in 0..longer.spans.size { longer.end_of(at) == guide.end_of(at) }
  unfold longer.follows(lines, listed)
}

proof fn a_line_has_no_more_changes_than_bytes(lines: Lines, y: Offset, place: Int) {
  require place >= 1
  claim lines.position(y, place) - lines.position(y, 1) <= lines.size

  unfold lines.position(y, place)
  unfold lines.position(y, 1)
  earlier_changes_come_first(
    lines.bytes,
    y * lines.size + 1,
    y * lines.size + min(place, lines.size),
  )
}

proof fn all_are_pending(guide: Pending, lines: Lines, tiles: Size) {
  require lines.are_flat(guide.end(), tiles), first_place(tiles) >= lines.size
  claim lines.end_by(guide.end())

  prove every y in 0..tile_size {
    lines.position(y, first_place(guide.end())) == lines.position(y, lines.size)
  } by {
    flat_tiles_add_nothing(lines, guide.end(), tiles, y)
    unfold lines.position(y, first_place(tiles))
    unfold lines.position(y, lines.size)
  }
}

proof fn entries_are_counted_by_row(
  entries: Entries,
  bytes: [u8],
  lines: Lines,
  tiles: Size,
  y: Offset,
  end: Int,
) {
  spec first = first_place(tiles)

  require entries.are_from(bytes, tile_bytes), lines.has_tile(tiles, bytes), 0 <= end <= tile_bytes
  decreases end

  claim lines.position(y, first) + entries_in_row(entries.rows, y, changes_before(bytes, end))
    == lines.position(y, first + bytes_in_row(y, end))

  if end == 0 { return }
  at = end - 1
  entries_are_counted_by_row(entries, bytes, lines, tiles, y, at)
  each_byte_has_its_entry(entries, bytes, lines, tiles, at)
  one_more_byte(lines, y, first + at % row_bytes)
  prove if at / row_bytes == y {
    bytes_in_row(y, at) == at % row_bytes and bytes_in_row(y, end) == at % row_bytes + 1
  } else {
    bytes_in_row(y, at) == bytes_in_row(y, end)
  }
}

proof fn each_byte_has_its_entry(
  entries: Entries,
  bytes: [u8],
  lines: Lines,
  tiles: Size,
  at: Int,
) {
  spec (byte, entry) =
    (lines.byte(at / row_bytes, first_place(tiles) + at % row_bytes), changes_before(bytes, at))

  require entries.are_from(bytes, tile_bytes), lines.has_tile(tiles, bytes), 0 <= at < tile_bytes

  claim changes_before(bytes, at + 1) == entry + Int(byte != 0)
  claim if byte != 0 {
    entries.rows.get(entry) == at / row_bytes
      and entries.places.get(entry) == at % row_bytes
      and entries.differences.get(entry) == byte
  }

  unfold entries.are_from(bytes, tile_bytes)
  unfold entries.have(bytes, at)
  unfold lines.has_tile(tiles, bytes)
  unfold changes_in(bytes, at + 1)
}

proof fn entries_belong(
  entries: Entries,
  bytes: [u8],
  lines: Lines,
  tiles: Size,
  ends: Ends,
  end: Int,
) {
  spec first = first_place(tiles)

  require entries.are_from(bytes, tile_bytes), lines.has_tile(tiles, bytes), 0 <= end <= tile_bytes
  require every y in 0..tile_size { ends[y] == lines.position(y, first) }
  decreases end

  claim every entry in 0..changes_before(bytes, end) {
    lines.has_entry(entries, entry, first, ends)
  }

  if end == 0 { return }
  at = end - 1
  entries_belong(entries, bytes, lines, tiles, ends, at)
  each_byte_has_its_entry(entries, bytes, lines, tiles, at)
  entries_are_counted_by_row(entries, bytes, lines, tiles, at / row_bytes, at)
  prove bytes_in_row(at / row_bytes, at) == at % row_bytes
  one_more_byte(lines, at / row_bytes, first + at % row_bytes)
  unfold lines.has_entry(entries, changes_before(bytes, at), first, ends)
}

proof fn a_span_has_its_places(span: Span, tiles: Size, lines: Lines, listed: Found, ends: Ends) {
  spec first = first_place(span.tiles_before)

  require span.follows(tiles, lines, listed),
    every y in 0..tile_size { ends[y] == lines.position(y, first_place(tiles)) }

  claim span.start <= span.end <= listed.count
  claim every at in 0..span.end - span.start {
    lines.has_entry(listed.entries(span.start, span.end), at, first, ends)
  }

  claim every y in 0..tile_size {
    ends[y] + entries_in_row(listed.rows[span.start..span.end], y, span.end - span.start)
      == lines.position(y, first + row_bytes)
  } by {
    entries_are_counted_by_row(
      listed.entries(span.start, span.end),
      span.bytes,
      lines,
      span.tiles_before,
      y,
      tile_bytes,
    )
  }

  unfold listed.has_tile(span.start, span.end, span.bytes)
  entries = listed.entries(span.start, span.end)
  unfold entries.are_from(span.bytes, tile_bytes)
  prove every y in 0..tile_size { ends[y] == lines.position(y, first) } by {
    flat_tiles_add_nothing(lines, tiles, span.tiles_before, y)
  }

  entries_belong(entries, span.bytes, lines, span.tiles_before, ends, tile_bytes)
}

proof fn the_first_rows_are_right(lines: Lines, sorted: [Change], ends: Ends, count: Int) {
  require lines.are_whole(), lines.are_sorted(sorted, ends, lines.size), 0 <= count <= tile_size
  decreases count
  claim every at in 0..lines.position(count, 0) { lines.has_right(sorted, at) }

  lines_start_with_their_filters(lines)
  if count > 0 {
    the_first_rows_are_right(lines, sorted, ends, count - 1)
    prove ends[count - 1] == lines.position(count, 0)
  }
}

proof fn the_first_rows_are_sorted(lines: Lines, sorted: [Change], ends: Ends, count: Int) {
  spec size = count * lines.size

  require lines.are_whole(), lines.are_sorted(sorted, ends, lines.size), 1 <= count <= tile_size

  claim 0 <= size <= lines.bytes.size and lines.first(count) == lines.bytes[..size]
  claim 0 <= ends[count - 1] <= sorted.size
    and sorted[..ends[count - 1]] == changes_in(lines.bytes, size)

  the_first_rows_are_right(lines, sorted, ends, count)
  unfold lines.first(count)
  unfold lines.position(count, 0)
  unfold lines.position(count - 1, lines.size)
  prove ends[count - 1] == changes_before(lines.bytes, size)
  prove ends[count - 1] == 0 or lines.has_right(sorted, ends[count - 1] - 1)
  earlier_changes_come_first(lines.bytes, size, tile_size * lines.size)
}
