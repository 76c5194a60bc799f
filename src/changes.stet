// Finds the bytes of a band's guides that differ from those above them, a tile at a time, and then
// writes them a row at a time.
import cpu/simd512
import ./found { Found }
import ./marks { Marks, row_bytes }
import ./png/lines
import ./png/sparse { Change, StripWriter, change_at }
import ./shape { Shape }
import ./tile { tile_size }

// The widest guide has half as many bytes in a line.
type LineSize = Int where 0 <= it <= 1 << 30

// One tile's changes are from `start` up to `end`, and it begins at `first_place` in a guide's
// line.
type Span { start: Size, end: Size, first_place: LineSize }

// A guide's tiles that have changes, and how many those come to in each row.
type Pending { spans: List<Span> = [], row_counts: [u32; tile_size] = [0; tile_size] }

// Several guides often show a tile in the same way, and then they share its span. The last two
// lists are scratch space.
pub type Changes {
  line_size: LineSize,
  guides: List<Pending>,
  found: Found = Found(),
  sorted: List<Change> = [],
  compressed: List<u8> = [],
}

pub fn Changes.new(shape: Shape, guide_count: Size) -> Changes {
  Changes {
    line_size: lines.line_size(shape.width, 2),
    guides: List.filled(guide_count, Pending {}),
  }
}

// Adds the next tile to each guide from `first` up to `end`. It has `tiles_before` to its left in a
// guide, and those that haven't been added have no changes.
pub simd fn Changes.add(edit self, marks: Marks, tiles_before: Size, first: Size, end: Size) {
  simd512.enable()
  if not marks.has_changes() { return }
  start = @found.count
  row_counts = @found.add(marks)
  span = Span { start, end: @found.count, first_place: 1 + row_bytes * tiles_before }
  for edit guide in @guides[first..end] {
    guide.spans.push(span)

    // These can't wrap, since a row has no more changes than bytes.
    var totals = guide.row_counts
    for y in 0..tile_size { totals[y] = totals[y] +% row_counts[y] }
    guide.row_counts = totals
  }
}

// Adds this many rows to each guide's writer, and starts a new band.
pub fn Changes.write(edit self, row_count: Int, edit writers: [StripWriter]) {
  for at, edit writer in writers {
    // Each line starts with its filter.
    var ends = [0; tile_size], count = 0
    for y in 0..tile_size {
      ends[y] = count + 1
      count += 1 + Int(@guides[at].row_counts[y])
    }

    @sorted.grow_to(count, 0)
    for y in 0..tile_size {
      @sorted[ends[y] - 1] = change_at(y * @line_size, sparse.up_filter)
    }

    for Span { start, end, first_place } in @guides[at].spans {
      (places, differences) = (@found.places[start..end], @found.differences[start..end])
      edit sorted = @sorted[..]
      for k, y in @found.rows[start..end] {
        sorted[ends[y]] = change_at(Int(y) * @line_size + first_place + places[k], differences[k])
        ends[y] += 1
      }
    }

    writer.add(row_count * @line_size, @sorted[..ends[row_count - 1]], edit @compressed)
    @guides[at].spans.clear()
    @guides[at].row_counts = [0; tile_size]
  }

  @found.clear()
}
