import ../picture/plain_pictures { Patches }
import ./plain_decode { Indexed, decode }

fn file_of(raster: Raster, resolution: [u8]?, strip_size: Int) -> List<u8> {
  var file = List<u8>()
  raster.write(resolution, bytes => file.extend(bytes), strip_size)
  file
}

test "a picture reads back as it was written, in strips of any size" (
  patches: Patches,
  resolution: List<u8>?,
  strip_size: u8,
  alpha: u8,
) {
  sketch = patches.sketch()
  (shape, pixels) = (sketch.shape, sketch.pixels)
  var palette = List.filled_by(256, at => Color { rgb: u32(at) * 0x010100 + 7 })
  palette[1].alpha = alpha
  expect decode(file_of(Raster { shape, palette, pixels }, resolution, 1 + Int(strip_size)))
    == Indexed { shape, palette, pixels, resolution }
}

test "only a picture with a transparent color has a chunk for that" {
  alpha: u8 = each(0, 255)
  shape = Shape { width: 1, height: 1 }
  file = file_of(Raster { shape, palette: [Color { rgb: 0, alpha }], pixels: [0] }, none, 1)
  expect file.contains("tRNS") == (alpha == 0)
}
