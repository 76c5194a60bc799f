import ./inflate { inflate }

test "runs of any bytes come back as they were" (runs: List<(u8, u8)>) {
  bytes = runs.flat_map(((byte, length)) => List.filled(length, byte))
  expect inflate(deflate(bytes), bytes.size) == bytes
}

test "a run of each length, up to two of the longest match" {
  for length in 0..2 * max_match + 5 {
    bytes = List.filled(length, u8(200))
    expect inflate(deflate(bytes), length) == bytes
  }
}

test "a long run takes little room" { expect deflate(List.filled(100_000, u8(0))).size < 700 }
