import ./plain_encode { join }
import ./plain_exif { Exif, with_orientation }

// The samples come from another encoder. Their lines use each filter in turn, and their pixels are
// split between two chunks.
const samples = embed "samples/"

fn sample(name: Str) -> [u8] {
  samples.first_where(file => file.0 == "{name}.png")?.1 else panic("there's no such sample")
}

fn pattern(shape: Shape, depth: Depth) -> Picture {
  pixels = List.filled_by(shape.width * shape.height, at => {
    (x, y) = (at % shape.width, at / shape.width)
    u8((7 * x * x + 13 * y + 5 * x * y + x / 3) % (1 << depth))
  })

  Picture.pack(shape, pixels)
}

test "each bit depth" {
  depth = each(1, 2, 4, 8)
  shape = Shape { width: 21, height: 11 }
  palette = List.filled_by(1 << depth, at => Color { rgb: u32(at << 16) | 0x0203 })
  expect decode(sample("depth-{depth}")) == Indexed { picture: pattern(shape, depth), palette }
}

test "an interlaced picture, and one so small that some of its passes are empty" {
  expect decode(sample("interlaced")).picture == pattern(Shape { width: 21, height: 11 }, 4)
  expect decode(sample("interlaced-tiny")).picture == pattern(Shape { width: 3, height: 2 }, 2)
}

test "transparency and resolution are kept, and other chunks are skipped" {
  image = decode(sample("extras"))
  expect image.palette.map(color => color.alpha) == [0, 128, 255, 255]
  expect image.resolution == [0, 0, 0x2e, 0x23, 0, 0, 0x2e, 0x23, 1]
}

test "what isn't an intact indexed PNG is refused" {
  expect decode("GIF89a") fails :not_png
  expect decode(sample("full-color")) fails :not_indexed
  expect decode(sample(each("short-palette", "unknown-filter", "huge-header"))) fails :damaged
}

test "a file that's cut short or has a byte changed is refused" {
  intact = sample("extras")
  for at in 8..intact.size {
    var changed = copy intact
    changed[at] ^= 1
    expect decode(changed) fails :damaged
    expect decode(intact[..at]) fails :damaged
  }
}

test "transparency that comes after the pixels is refused, and doesn't turn an ink into paper" {
  late = chunks.split(sample("depth-2")) + [Chunk { kind: "tRNS", body: "\0" }]
  expect decode(join(late)) fails :damaged
}

// What the PNG standard asks of the chunks that say how a picture of four colors looks.
fn has_one_meaning(all: [Chunk]) -> Bool {
  for at, chunk in all {
    (kind, earlier) = (chunk.kind.utf8_lossy(), all[..at].map(other => other.kind.utf8_lossy()))
    is_first = not earlier.has(kind)
    is_allowed = match kind {
      "IHDR" => is_first
      "PLTE" => is_first and earlier.has("IHDR")
      "tRNS" =>
        is_first and earlier.has("PLTE") and not earlier.has("IDAT") and chunk.body.size <= 4
      "pHYs" => is_first and chunk.body.size == 9
      "IDAT" => earlier.has("PLTE")
      else => kind[0] is 'a'..='z'
    }

    if not is_allowed { return false }
  }

  true
}

test "with any two chunks added anywhere, a file is read just if it still has one meaning" {
  intact = chunks.split(sample("depth-2"))
  extras = intact[..2] + [
    Chunk { kind: "tRNS", body: "1234" },
    Chunk { kind: "tRNS", body: "12345" },
    Chunk { kind: "pHYs", body: "12341234\0" },
    Chunk { kind: "pHYs", body: "12341234" },
    Chunk { kind: "IDAT", body: "" },
    Chunk { kind: "nEWS", body: "" },
    Chunk { kind: "NEWS", body: "" },
  ]

  var all = copy intact
  all.insert(each(0..=4), extras[each(0..9)])
  all.insert(each(0..=5), extras[each(0..9)])
  if has_one_meaning(all) {
    expect decode(join(all)).picture == pattern(Shape { width: 21, height: 11 }, 2)
  } else {
    expect decode(join(all)) fails :damaged
  }
}

fn is_refused(all: [Chunk]) -> Bool {
  _ = decode(join(all)) catch :turned { return true }
  false
}

test "a picture is refused just if its own orientation can be read, and is 2 to 8" (exif: Exif) {
  written = exif.write()
  for size in 0..=written.bytes.size {
    var all = chunks.split(sample("interlaced-tiny"))
    all.insert(1, Chunk { kind: "eXIf", body: written.bytes[..size] })
    expect is_refused(all) == (written.turns_from is some(needed) and needed <= size)
  }
}

test "every Exif chunk counts, wherever it is" (first: Exif, second: Exif, at: u8, then: u8) {
  (one, other) = (first.write(), second.write())
  var all = chunks.split(sample("interlaced-tiny"))
  all.insert(at % (all.size + 1), Chunk { kind: "eXIf", body: one.bytes })
  all.insert(then % (all.size + 1), Chunk { kind: "eXIf", body: other.bytes })
  expect is_refused(all) == (one.turns_from is not none or other.turns_from is not none)
}

test "with any byte of its Exif changed, a picture is refused as turned or read as usual" (
  exif: Exif,
  byte: u8,
) {
  intact = exif.write().bytes
  for at in 0..intact.size {
    var changed = copy intact, all = chunks.split(sample("interlaced-tiny"))
    changed[at] = byte
    all.insert(1, Chunk { kind: "eXIf", body: changed })
    expect is_refused(all) or decode(join(all)) == decode(sample("interlaced-tiny"))
  }
}

fn with_resolution(across: u32, down: u32, unit: u8) -> List<u8> {
  body = concat([across.be_bytes(), down.be_bytes(), [unit]])
  join(chunks.split(sample("interlaced-tiny")) + [Chunk { kind: "pHYs", body }])
}

test "either number of a resolution may be up to 1% above the other, in any unit" (
  number: u32,
  unit: u8,
) {
  furthest = Int(number) + number / 100
  for other in [0, Int(number), furthest, furthest + 1, 0xffff_ffff].filter_map(n => u32.of(n)) {
    for file in [with_resolution(number, other, unit), with_resolution(other, number, unit)] {
      if number > 0 and other > furthest {
        expect decode(file) fails :not_square
      } else {
        expect decode(file).picture == pattern(Shape { width: 3, height: 2 }, 2)
      }
    }
  }
}

test "the pixels' shape is checked after the orientation, and before they're read" {
  file = with_resolution(1, 2, 0)
  turned = with_orientation(6)
  var all = chunks.split(file)
  expect decode(join(all + [Chunk { kind: "eXIf", body: turned }])) fails :turned

  all.insert(2, Chunk { kind: "IDAT", body: "damage" })
  expect decode(join(all)) fails :not_square
}
