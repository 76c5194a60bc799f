// Why the planes come back as they were.
part of squeezed

// One of the 16 halves of eight rows.
spec fn half(plane: Plane, eight: Eight, k: masks.Lane16) -> u32 {
  row = plane[8 * eight + k / 2]
  if k % 2 == 0 { u32.wrap(row) } else { u32.wrap(row >> 32) }
}

spec fn Summary.half(self, kept: [u32], k: Int) -> u32? {
  if has_bit(@mixed, k) { return kept.get(bits_below(@mixed, k)) }
  if has_bit(@full, k) { u32.max_value() } else { 0 }
}

spec fn is_kept(plane: Plane, eight: Eight, summary: Summary, kept: [u32]) -> Bool {
  opaque
  kept.size == summary.mixed.count_ones()
    and every k in 0..16 { summary.half(kept, k) == half(plane, eight, k) }
}

// Each eight of rows is kept, as far as `starts` goes.
spec fn are_kept(
  planes: [Plane],
  summaries: [[Summary; 8]],
  halves: [u32],
  starts: [Size],
) -> Bool {
  summaries.size == planes.size
    and 1 <= starts.size <= 8 * planes.size + 1
    and starts[0] == 0
    and every n in 0..starts.size - 1 { is_kept_at(planes, summaries, halves, starts, n) }
}

spec fn is_kept_at(
  planes: [Plane],
  summaries: [[Summary; 8]],
  halves: [u32],
  starts: [Size],
  n: Int,
) -> Bool {
  opaque
  0 <= n < starts.size - 1
    and n / 8 < planes.size
    and n / 8 < summaries.size
    and starts[n] <= starts[n + 1] <= halves.size
    and is_kept(planes[n / 8], n % 8, summaries[n / 8][n % 8], halves[starts[n]..starts[n + 1]])
}

proof fn each_is_kept(
  planes: [Plane],
  summaries: [[Summary; 8]],
  halves: [u32],
  starts: [Size],
  at: Size,
  eight: Eight,
) {
  spec n = 8 * at + eight

  require are_kept(planes, summaries, halves, starts), n < starts.size - 1

  claim starts[n + 1] == starts[n] + summaries[at][eight].mixed.count_ones()
  claim if starts[n] + 16 <= halves.size {
    every k in 0..16 {
      summaries[at][eight].half(halves[starts[n]..starts[n] + 16], k) == half(planes[at], eight, k)
    }
  }

  prove is_kept_at(planes, summaries, halves, starts, n)
}

proof fn one_more_is_kept(
  planes: [Plane],
  earlier: [[Summary; 8]],
  summaries: [[Summary; 8]],
  halves: [u32],
  more: [u32],
  starts: [Size],
  at: Size,
  eight: Eight,
) {
  require are_kept(planes, earlier, halves, starts), halves.is_prefix_of(more), more.size <= 1 << 56
  require starts.size == 8 * at + eight + 1, at < planes.size, summaries.size == planes.size
  require every n in 0..starts.size - 1 { summaries[n / 8][n % 8] == earlier[n / 8][n % 8] }
  require starts[starts.size - 1] == halves.size
  require is_kept(planes[at], eight, summaries[at][eight], more[halves.size..])
  claim are_kept(planes, summaries, more, starts + [Size(more.size)])
}

proof fn halves_make_rows(a: Plane, b: Plane, eight: Eight) {
  require every k in 0..16 { half(a, eight, k) == half(b, eight, k) }
  claim every y in 8 * eight..8 * eight + 8 { a[y] == b[y] }
}
