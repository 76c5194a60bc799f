import random

test "planes come back as they were" (seed: u32, count: u8) {
  var rng = random.new(seed), planes = List.filled(count % 5, empty_plane)
  for edit plane in planes {
    for edit row in plane {
      for _ in 0..2 {
        half = [0, 1, 0xffff_fffe, 0xffff_ffff, rng.below(1 << 32)][rng.below(5)]
        row = (row <<% 32) | u64(half)
      }
    }
  }

  var scratch = List.filled(100, u32(7)), restored = List.filled(2, tile.full_plane)
  Squeezed.of(planes, edit scratch).restore(edit restored)
  expect restored == planes
}
