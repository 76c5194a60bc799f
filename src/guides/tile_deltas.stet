// Lists each tile's deltas, which are the bytes that differ from those above them.
part proofs/tile_deltas

import masks
import cpu/filters
import ../picture/tile { bits_below, tile_size }
import ../png/sparse { deltas_in }
import ./marks { FourRows, Marks, differences_of, row_bytes, tile_bytes }

// The first `count` of each list are the deltas, each with its row and place in its own tile.
pub type TileDeltas {
  pub readonly count: Size = 0,
  pub readonly rows: List<u8> = [],
  pub readonly places: List<u8> = [],
  pub readonly differences: List<u8> = [],
}
  claim @count <= @rows.size and @count <= @places.size and @count <= @differences.size

pub fn TileDeltas.new() -> TileDeltas { TileDeltas {} }

pub fn TileDeltas.clear(edit self) { @count = 0 }

pub spec data DeltaList { rows: List<u8>, places: List<u8>, differences: List<u8> }

pub spec fn TileDeltas.entries(self, start: Int, end: Int) -> DeltaList {
  require 0 <= start <= end <= @count

  DeltaList {
    rows: @rows[start..end],
    places: @places[start..end],
    differences: @differences[start..end],
  }
}

pub spec fn deltas_before(bytes: [u8], end: Int) -> Int { deltas_in(bytes, end).size }

// Whether these are just the bytes up to `end` that aren't zero, in order.
pub spec fn DeltaList.are_from(self, bytes: [u8], end: Int) -> Bool {
  opaque
  @rows.size == deltas_before(bytes, end) and every at in 0..end { @have(bytes, at) }
}

pub spec fn DeltaList.have(self, bytes: [u8], at: Int) -> Bool {
  opaque
  (byte, entry) = (bytes.get(at) else 0, deltas_before(bytes, at))
  byte == 0
    or (@differences.get(entry) == byte
      and @rows.get(entry) == at / row_bytes
      and @places.get(entry) == at % row_bytes)
}

pub spec fn TileDeltas.has_tile(self, start: Size, end: Size, bytes: [u8]) -> Bool {
  opaque
  start <= end <= @count and @entries(start, end).are_from(bytes, tile_bytes)
}

pub spec fn TileDeltas.extends(self, earlier: TileDeltas) -> Bool {
  earlier.count <= @count and @entries(0, earlier.count) == earlier.entries(0, earlier.count)
}

pub spec fn differences_in(marks: Marks) -> List<u8> {
  opaque

  claim result.size == tile_bytes and every at, byte in result { byte == marks.difference(at) }

  range_list(0, tile_bytes).map(at => marks.difference(at))
}

// Returns how many deltas each of the tile's rows has.
pub inline fn TileDeltas.add(edit self, marks: Marks) -> [u32; tile_size] {
  spec bytes = differences_in(marks)
  claim @extends(old self) and are_row_counts(result, bytes)
  claim @has_tile(old @count, @count, bytes)

  if @rows.size < @count + tile_bytes + 64 {
    @rows.grow_by(8 * tile_bytes, 0)
    @places.grow_by(8 * tile_bytes, 0)
    @differences.grow_by(8 * tile_bytes, 0)
  }

  (start, end) = (@count, @count + tile_bytes + 64)
  var changed = [u8(0); tile_bytes / 8]
  added = list_deltas(
    marks,
    edit @rows[start..end],
    edit @places[start..end],
    edit @differences[start..end],
    edit changed,
  )
  @count += added

  var row_counts = [u32(0); tile_size]
  for y in 0..tile_size {
    row_counts[y] = u32(u32(changed.load_le16(2 * y)).count_ones())
  }

  prove every y in 0..tile_size { row_counts[y] == deltas_in_row(bytes, y) } by {
    a_rows_mask_counts_it(bytes, changed.load_le16(2 * y), y)
  }

  row_counts
}

pub spec fn deltas_in_row(bytes: [u8], y: Int) -> Int {
  deltas_before(bytes, row_bytes * y + row_bytes) - deltas_before(bytes, row_bytes * y)
}

pub spec fn are_row_counts(counts: [u32; tile_size], bytes: [u8]) -> Bool {
  every y in 0..tile_size { counts[y] == deltas_in_row(bytes, y) }
}

// `all_changed` gets a bit for each byte.
inline fn list_deltas(
  marks: Marks,
  edit rows: [u8],
  edit places: [u8],
  edit differences: [u8],
  edit all_changed: [u8; tile_bytes / 8],
) -> Size {
  spec bytes = differences_in(marks)
  claim result <= min(rows.size, min(places.size, differences.size))
    and first_entries(rows, places, differences, result).are_from(bytes, tile_bytes)
  claim are_masks(all_changed, bytes, tile_size)

  var row = [u8(0); 64], place = [u8(0); 64], earlier = marks.rows_above(), count: Size = 0
  for k in 0..64 { (row[k], place[k]) = (u8(k / row_bytes), u8(k % row_bytes)) }
  for eight in 0..8 {
    invariant marks.ends_with(earlier, 8 * eight - 1) and are_masks(all_changed, bytes, 8 * eight)
    invariant every k in 0..64 { row[k] == 8 * eight + k / row_bytes }

    both = marks.eight_rows(eight)
    for half in 0..2 {
      spec top = 8 * eight + 4 * half

      invariant marks.ends_with(earlier, top - 1) and are_masks(all_changed, bytes, top)

      difference = differences_of(both[half], earlier)
      proof four_rows_differ(marks, both[half], earlier, difference, top)
      earlier = both[half]
      changed = masks.bitmask_x64(k => difference[k] != 0)

      keep_mask(edit all_changed, 2 * eight + half, changed, proof_only(bytes))

      spec before = first_entries(rows, places, differences, count)
      _ = append_changed(row, changed, edit rows, count)
      _ = append_changed(place, changed, edit places, count)
      count = append_changed(difference, changed, edit differences, count)
      proof four_more_rows(
        before,
        first_entries(rows, places, differences, count),
        DeltaList { rows: row, places: place, differences: difference },
        changed,
        bytes,
        top,
      )
      for k in 0..64 { row[k] = row[k] +% 4 }
    }
  }

  count
}

inline fn keep_mask(
  edit all_changed: [u8; tile_bytes / 8],
  at: masks.Lane16,
  changed: u64,
  bytes: ProofOnly<List<u8>>,
) {
  proved require are_masks(all_changed, bytes, 4 * at), is_mask(changed, bytes, 64 * at, 64)
  claim are_masks(all_changed, bytes, 4 * at + 4)

  all_changed.store_le64(8 * at, changed)

  prove every y in 4 * at..4 * at + 4 {
    is_mask(all_changed.load_le16(2 * y), bytes, row_bytes * y, row_bytes)
  } by {
    prove all_changed.load_le16(2 * y) == u16.wrap(changed >> (16 * (y - 4 * at)))
  }
}

inline fn append_changed(values: FourRows, changed: u64, edit list: [u8], count: Size) -> Size {
  claim result == count + changed.count_ones() and result <= list.size
  claim has_appended(list[..result], (old list)[..count], values, changed)

  end = filters.append_selected_u8(values, changed, edit list, count)
  prove list[count..end] == filters.selected(values, changed, 64)
  proof appending_in_place(list, old list, count, values, changed)
  end
}
