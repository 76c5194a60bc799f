// Keeps planes in about a third of the memory, by leaving out each half of a row that no edge
// crosses. Fresh memory is slow enough that this saves time too.
import masks
import cpu/filters
import cpu/simd512
import ./tile { Plane, empty_plane }

// For each eight rows, a bit for each half of a row. `mixed` has the halves that are kept, and
// `full` has those of the others that are all ones.
data Summary { mixed: u16, full: u16 }

pub type Squeezed { summaries: List<[Summary; 8]>, halves: List<u32> }

pub simd fn Squeezed.of(planes: [Plane], edit scratch: List<u32>) -> Squeezed {
  simd512.enable()
  var summaries = List.filled(planes.size, [Summary { mixed: 0, full: 0 }; 8]), count = 0
  for at, plane in planes {
    scratch.grow_to(count + 128, 0)
    for eight in 0..8 {
      var bytes = [u8(0); 64], halves = [u32(0); 16]
      for y in 0..8 { bytes.store_le64(8 * y, plane[8 * eight + y]) }
      for k in 0..16 { halves[k] = bytes.load_le32(4 * k) }
      full = masks.bitmask_x16(k => halves[k] == u32.max_value())
      mixed = masks.bitmask_x16(k => halves[k] != 0) & ~full
      count = filters.append_selected_u32(halves, mixed, edit scratch, count)
      summaries[at][eight] = Summary { mixed, full }
    }
  }

  // They're read back 16 at a time.
  scratch.grow_to(count + 16, 0)
  scratch[count..count + 16].fill(0)
  Squeezed { summaries, halves: copy scratch[..count + 16] }
}

// Replaces `planes` with the ones that were squeezed.
pub simd fn Squeezed.restore(self, edit planes: List<Plane>) {
  simd512.enable()
  planes.grow_to(@summaries.size, empty_plane)
  planes.truncate(@summaries.size)
  var count = 0
  for at, edit plane in planes {
    for eight in 0..8 {
      Summary { mixed, full } = @summaries[at][eight]
      next = @halves[count..count + 16]
      var kept = [u32(0); 16], others = [u32(0); 16], bytes = [u8(0); 64]
      for k in 0..16 { kept[k] = next[k] }
      for k in 0..16 {
        others[k] = if (full >> k) & 1 == 1 { u32.max_value() } else { 0 }
      }

      halves = filters.expand_u32(kept, mixed, others)
      for k in 0..16 { bytes.store_le32(4 * k, halves[k]) }
      for y in 0..8 { plane[8 * eight + y] = bytes.load_le64(8 * y) }
      count += mixed.count_ones()
    }
  }
}
