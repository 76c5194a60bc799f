import random
import ./plain_decode { decode }
import ./plain_encode { encode }
import ./plain_inflate

fn strip_of(lines: [u8], row_size: Int) -> Strip {
  var writer = StripWriter(), scratch = List<u8>()
  for pair in lines.chunks(2 * (row_size + 1)) {
    deltas = List.filled_by(pair.size, at => delta_at(at, pair[at]))
    writer.add(pair.size, deltas.filter(delta => delta & 255 != 0), proof_only(pair), edit scratch)
  }

  writer.finish()
}

// Writes packed rows by their deltas, starting a strip every `strip_rows`.
fn from_deltas(shape: Shape, rows: [u8], strip_rows: Int, resolution: [u8]?) -> List<u8> {
  row_size = shape.width.ceil_div(4)
  lines = plain_encode.filtered(rows, row_size)
  strips = lines.chunks(strip_rows * (row_size + 1)).map(strip => strip_of(strip, row_size))
  var file: List<u8> = []
  palette = [u32(5), 6, 7, 8].map(rgb => Color { rgb })
  assemble(shape, 2, palette, resolution, strips, bytes => file.extend(bytes))
  file
}

test "it holds the same picture as the plain writer's file" (seed: u32, resolution: List<u8>?) {
  var rng = random.new(seed)
  shape = Shape { width: 1 + rng.below(1 << rng.below(15)), height: 1 + rng.below(5) }
  rarity = 1 << rng.below(12)
  rows = List.filled_by(shape.width.ceil_div(4) * shape.height, _ => if rng.below(rarity) == 0 {
    u8(rng.below(256))
  } else {
    0
  })

  expect decode(from_deltas(shape, rows, 1 + rng.below(5), resolution))
    == decode(encode(shape, 2, [5, 6, 7, 8], resolution, rows))
}

test "every byte, after every run of zeros" {
  var row = List<u8>()
  for zeros in 0..max_zeros + 5 {
    row.grow_by(zeros, 0)
    row.push(u8(1 + zeros % 255))
  }

  file = from_deltas(Shape { width: 4 * row.size, height: 1 }, row, 1, none)
  stream = chunks.join_bodies(file, "IDAT")
  expect plain_inflate.inflate(stream, 1 + row.size) == concat([[up_filter], row])
}

test "any run and any byte fit in a word, after the bits that are left from the last" {
  expect for_zeros.all(run => for_byte.all(byte => 7 + run.size + byte.size < 64))
}
