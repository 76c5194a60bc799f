import ../plain_pictures { Patches }
import ./decode { Color, Indexed, decode }

test "a picture reads back as it was written" (patches: Patches, resolution: List<u8>?) {
  sketch = patches.sketch()
  palette = List.filled_by(256, at => u32(at) * 0x010100 + 7)
  expect decode(encode(sketch.shape, 8, palette, resolution, sketch.pixels)) == Indexed {
    shape: sketch.shape,
    palette: palette.map(rgb => Color { rgb }),
    pixels: sketch.pixels,
    resolution,
  }
}

test "at two bits a pixel, each row starts on a new byte" {
  file =
    encode(Shape { width: 3, height: 2 }, 2, [0, 1, 2, 3], none, [0b11_10_01_00, 0b00_01_11_00])
  expect decode(file).pixels == [3, 2, 1, 0, 1, 3]
}
