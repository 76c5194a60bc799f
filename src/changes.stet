// Finds the bytes of a band's guides that differ from those above them, a tile at a time, and then
// writes them a row at a time.
import masks
import cpu/filters
import cpu/simd512
import ./marks { Marks, differences_of, row_bytes, tile_bytes }
import ./png/lines
import ./png/sparse { Change, StripWriter, change_at }
import ./shape { Shape }
import ./tile { tile_size }

// The widest guide has half as many bytes in a line.
type LineSize = Int where 0 <= it <= 1 << 30

// One tile's changes are from `start` up to `end`, and it begins at `first_place` in a guide's
// line.
type Span { start: Size, end: Size, first_place: LineSize }

// A guide's tiles that have changes, and how many those come to in each row.
type Pending { spans: List<Span> = [], row_counts: [u32; tile_size] = [0; tile_size] }

// The first `count` of `rows`, `places` and `differences` are the changes, each within its own
// tile. Several guides often show a tile in the same way, and then they share its span. The last
// two lists are scratch space.
pub type Changes {
  line_size: LineSize,
  guides: List<Pending>,
  count: Size = 0,
  rows: List<u8> = [],
  places: List<u8> = [],
  differences: List<u8> = [],
  sorted: List<Change> = [],
  compressed: List<u8> = [],
}

pub fn Changes.new(shape: Shape, guide_count: Size) -> Changes {
  Changes {
    line_size: lines.line_size(shape.width, 2),
    guides: List.filled(guide_count, Pending {}),
  }
}

// Adds the next tile to each guide from `first` up to `end`. It has `tiles_before` to its left in a
// guide, and those that haven't been added have no changes.
pub simd fn Changes.add(edit self, marks: Marks, tiles_before: Size, first: Size, end: Size) {
  simd512.enable()
  if not marks.has_changes() { return }
  if @rows.size < @count + tile_bytes + 64 {
    @rows.grow_by(8 * tile_bytes, 0)
    @places.grow_by(8 * tile_bytes, 0)
    @differences.grow_by(8 * tile_bytes, 0)
  }

  // A vector has four of the tile's rows.
  edit rows = @rows[@count..@count + tile_bytes + 64]
  edit places = @places[@count..@count + tile_bytes + 64]
  edit differences = @differences[@count..@count + tile_bytes + 64]
  var row = [u8(0); 64], place = [u8(0); 64], all_changed = [u8(0); tile_bytes / 8], found = 0
  for k in 0..64 { (row[k], place[k]) = (u8(k / row_bytes), u8(k % row_bytes)) }

  var earlier = marks.rows_above()
  for eight in 0..8 {
    for half, bytes in marks.eight_rows(eight) {
      at = 2 * eight + half
      difference = differences_of(bytes, earlier)
      earlier = bytes
      changed = masks.bitmask_x64(k => difference[k] != 0)
      all_changed.store_le64(8 * at, changed)
      _ = filters.append_selected_u8(row, changed, edit rows, found)
      _ = filters.append_selected_u8(place, changed, edit places, found)
      found = filters.append_selected_u8(difference, changed, edit differences, found)
      for k in 0..64 { row[k] = row[k] +% 4 }
    }
  }

  var row_counts = [u32(0); tile_size]
  for y in 0..tile_size {
    row_counts[y] = u32(u32(all_changed.load_le16(2 * y)).count_ones())
  }

  span = Span { start: @count, end: @count + found, first_place: 1 + row_bytes * tiles_before }
  for edit guide in @guides[first..end] {
    guide.spans.push(span)

    // These can't wrap, since a row has no more changes than bytes.
    var totals = guide.row_counts
    for y in 0..tile_size { totals[y] = totals[y] +% row_counts[y] }
    guide.row_counts = totals
  }

  @count += found
}

// Adds this many rows to each guide's writer, and starts a new band.
pub fn Changes.write(edit self, row_count: Int, edit writers: [StripWriter]) {
  for at, edit writer in writers {
    // Each line starts with its filter.
    var ends = [0; tile_size], count = 0
    for y in 0..tile_size {
      ends[y] = count + 1
      count += 1 + Int(@guides[at].row_counts[y])
    }

    @sorted.grow_to(count, 0)
    for y in 0..tile_size {
      @sorted[ends[y] - 1] = change_at(y * @line_size, sparse.up_filter)
    }

    for Span { start, end, first_place } in @guides[at].spans {
      (places, differences) = (@places[start..end], @differences[start..end])
      edit sorted = @sorted[..]
      for k, y in @rows[start..end] {
        sorted[ends[y]] = change_at(Int(y) * @line_size + first_place + places[k], differences[k])
        ends[y] += 1
      }
    }

    writer.add(row_count * @line_size, @sorted[..ends[row_count - 1]], edit @compressed)
    @guides[at].spans.clear()
    @guides[at].row_counts = [0; tile_size]
  }

  @count = 0
}
