// Keeps planes in about a third of the memory, by leaving out each half of a row that no edge
// crosses. Fresh memory is slow enough that this saves time too.
part proofs/squeezed

import masks
import cpu/filters
import cpu/simd512
import ./tile { Eight, Plane, bits_below, empty_plane }

// For each eight rows, a bit for each half of a row. `mixed` has the halves that are kept, and
// `full` has those of the others that are all ones.
data Summary { mixed: u16, full: u16 }

// `planes` are the ones that were squeezed, and `starts` has where each summary's halves begin.
pub type Squeezed {
  summaries: List<[Summary; 8]>,
  halves: List<u32>,
  pub readonly planes: ProofOnly<List<Plane>>,
  starts: ProofOnly<List<Size>>,
}
  claim @summaries.size == @planes.size and @starts.size == 8 * @planes.size + 1
  claim are_kept(@planes, @summaries, @halves, @starts)

pub Squeezed is Equal {
  fn equals(self, other: Squeezed) -> Bool {
    @summaries == other.summaries and @halves == other.halves
  }
}

pub simd fn Squeezed.of(planes: [Plane], edit scratch: List<u32>) -> Squeezed {
  claim result.planes == planes

  simd512.enable()
  var summaries = List.filled(planes.size, [Summary { mixed: 0, full: 0 }; 8]), count = 0
  spec var starts: List<Size> = [0]
  for at, plane in planes {
    invariant starts.size == 8 * at + 1 and starts[8 * at] == count and count <= scratch.size

    // Every plane so far can be restored.
    invariant are_kept(planes, summaries, scratch[..count], starts)

    scratch.grow_to(count + 128, 0)
    for eight in 0..8 {
      invariant starts[8 * at + eight] == count and count <= scratch.size

      spec (earlier, kept) = (summaries, scratch[..count])
      halves = halves_of(plane, eight)
      full = masks.bitmask_x16(k => halves[k] == u32.max_value())
      mixed = masks.bitmask_x16(k => halves[k] != 0) & ~full
      count = append_mixed(halves, mixed, edit scratch, count)
      summaries[at][eight] = Summary { mixed, full }

      proof one_more_is_kept(planes, earlier, summaries, kept, scratch[..count], starts, at, eight)
      spec starts = starts + [Size(count)]
    }
  }

  // They're read back 16 at a time.
  scratch.grow_to(count + 16, 0)
  scratch[count..count + 16].fill(0)
  Squeezed {
    summaries,
    halves: copy scratch[..count + 16],
    planes: proof_only(planes),
    starts: proof_only(starts),
  }
}

// Replaces `planes` with the ones that were squeezed.
pub simd fn Squeezed.restore(self, edit planes: List<Plane>) {
  claim planes == @planes

  simd512.enable()
  planes.grow_to(@summaries.size, empty_plane)
  planes.truncate(@summaries.size)
  var count = 0
  for at, edit plane in planes {
    invariant count == @starts[8 * at]

    for eight in 0..8 {
      invariant count == @starts[8 * at + eight]
      invariant every y in 0..8 * eight { plane[y] == @planes[at][y] }

      summary = @summaries[at][eight]
      proof each_is_kept(@planes, @summaries, @halves, @starts, at, eight)
      put_halves(edit plane, eight, expand(summary, @halves[count..count + 16]))
      proof halves_make_rows(plane, @planes[at], eight)
      count += summary.mixed.count_ones()
    }
  }
}

inline fn halves_of(plane: Plane, eight: Eight) -> [u32; 16] {
  claim every k in 0..16 { result[k] == half(plane, eight, k) }

  var bytes = [u8(0); 64], halves = [u32(0); 16]
  for y in 0..8 { bytes.store_le64(8 * y, plane[8 * eight + y]) }
  for k in 0..16 { halves[k] = bytes.load_le32(4 * k) }
  halves
}

inline fn put_halves(edit plane: Plane, eight: Eight, halves: [u32; 16]) {
  claim every k in 0..16 { half(plane, eight, k) == halves[k] }
  claim every y in 0..8 * eight { plane[y] == (old plane)[y] }

  var bytes = [u8(0); 64]
  for k in 0..16 { bytes.store_le32(4 * k, halves[k]) }
  for y in 0..8 { plane[8 * eight + y] = bytes.load_le64(8 * y) }
}

inline fn append_mixed(halves: [u32; 16], mixed: u16, edit kept: [u32], count: Size) -> Size {
  claim result == count + mixed.count_ones() and result <= kept.size
  claim kept[..count] == (old kept)[..count]
  claim every k in 0..16 {
    if has_bit(mixed, k) { kept[count..result].get(bits_below(mixed, k)) == halves[k] }
  }

  filters.append_selected_u32(halves, mixed, edit kept, count)
}

inline fn expand(summary: Summary, next: [u32]) -> [u32; 16] {
  require next.size == 16
  claim every k in 0..16 { summary.half(next, k) == result[k] }

  var kept = [u32(0); 16], others = [u32(0); 16]
  for k in 0..16 { kept[k] = next[k] }
  for k in 0..16 {
    others[k] = if (summary.full >> k) & 1 == 1 { u32.max_value() } else { 0 }
  }

  filters.expand_u32(kept, summary.mixed, others)
}
