// Why the masks pick out just the bytes that changed.
part of tile_deltas

spec fn first_entries(rows: [u8], places: [u8], differences: [u8], count: Size) -> DeltaList {
  require count <= min(rows.size, min(places.size, differences.size))

  DeltaList { rows: rows[..count], places: places[..count], differences: differences[..count] }
}

spec fn has_appended(longer: [u8], list: [u8], values: [u8], mask: u64) -> Bool {
  opaque
  list.is_prefix_of(longer) and every k, value in values {
    if has_bit(mask, k) { longer.get(list.size + bits_below(mask, k)) == value }
  }
}

spec fn is_mask(mask: u64, bytes: [u8], start: Int, size: Int) -> Bool {
  opaque
  every k in 0..size { has_bit(mask, k) == ((bytes.get(start + k) else 0) != 0) }
}

spec fn are_masks(all_changed: [u8; tile_bytes / 8], bytes: [u8], rows: Int) -> Bool {
  every y in 0..min(rows, tile_size) {
    is_mask(all_changed.load_le16(2 * y), bytes, row_bytes * y, row_bytes)
  }
}

proof fn a_mask_counts_deltas(mask: u64, bytes: [u8], start: Size, size: Int, end: Int) {
  require is_mask(mask, bytes, start, size), 0 <= end <= size
  decreases end
  claim deltas_before(bytes, start + end) == deltas_before(bytes, start) + bits_below(mask, end)

  if end > 0 { a_mask_counts_deltas(mask, bytes, start, size, end - 1) }
}

proof fn a_rows_mask_counts_it(bytes: [u8], mask: u16, y: tile.Offset) {
  require is_mask(mask, bytes, row_bytes * y, row_bytes)
  claim u32(mask).count_ones() == deltas_in_row(bytes, y)

  a_mask_counts_deltas(mask, bytes, row_bytes * y, row_bytes, row_bytes)
}

proof fn four_rows_differ(
  marks: Marks,
  rows: FourRows,
  earlier: FourRows,
  difference: FourRows,
  top: Size,
) {
  require top + 4 <= tile_size, marks.has_rows(rows, top), marks.ends_with(earlier, top - 1)
  require every k in 0..64 {
    difference[k] == rows[k] -% if k < row_bytes { earlier[k + 48] } else { rows[k - row_bytes] }
  }

  claim every k in 0..64 { difference[k] == differences_in(marks)[row_bytes * top + k] }
}

proof fn four_more_rows(
  before: DeltaList,
  after: DeltaList,
  next: DeltaList,
  mask: u64,
  bytes: [u8],
  top: tile.Offset,
) {
  spec start = row_bytes * top

  require before.are_from(bytes, start), is_mask(mask, bytes, start, 64)
  require every k in 0..64 {
    next.rows.get(k) == top + k / row_bytes
      and next.places.get(k) == k % row_bytes
      and next.differences.get(k) == (bytes.get(start + k) else 0)
  }

  require after.rows.size == before.rows.size + mask.count_ones()
  require before.places.size == before.rows.size, before.differences.size == before.rows.size
  require has_appended(after.rows, before.rows, next.rows, mask)
  require has_appended(after.places, before.places, next.places, mask)
  require has_appended(after.differences, before.differences, next.differences, mask)

  claim after.are_from(bytes, start + 64)

  a_mask_counts_deltas(mask, bytes, start, 64, 64)
  counting_all_the_bits(mask)

  prove every at in start..start + 64 { after.have(bytes, at) } by {
    a_mask_counts_deltas(mask, bytes, start, 64, at - start)
    prove has_bit(mask, at - start) == ((bytes.get(at) else 0) != 0)
  }
}

proof fn counting_all_the_bits(mask: u64) { claim mask.count_ones() == bits_below(mask, 64) }

proof fn what_is_selected(values: FourRows, mask: u64, end: Int) {
  spec selected = filters.selected(values, mask, end)

  require 0 <= end <= 64
  decreases end

  claim selected.size == bits_below(mask, end)
  claim every k in 0..end {
    if has_bit(mask, k) { selected.get(bits_below(mask, k)) == values[k] }
  }

  if end > 0 { what_is_selected(values, mask, end - 1) }
}

proof fn appending_in_place(list: [u8], before: [u8], count: Size, values: FourRows, mask: u64) {
  spec end = count + mask.count_ones()

  require end <= list.size, before.size == list.size, list[..count] == before[..count]
  require list[count..end] == filters.selected(values, mask, 64)

  claim has_appended(list[..end], before[..count], values, mask)

  what_is_selected(values, mask, 64)
}
