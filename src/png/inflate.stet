// Decompresses a whole zlib stream, which is how a PNG holds its pixels.
import ./adler { Adler }
import ./tokens { Scanner, Token }
import ./window { Window }
import ./zlib { Corrupt }

// Fails unless the stream holds exactly `size` bytes.
pub fn inflate(take stream: List<u8>, size: Int, piece_size: Int = 1 << 19) -> List<u8>
    fails Corrupt {
  var scanner = Scanner(stream, size), history = Window()
  var scanned = List<Token>(), buffer = List<u8>(), out = List<u8>()
  for at in 0..size by piece_size {
    count = min(piece_size, size - at)
    scanner.read(count, edit scanned)
    start = history.expand(scanned, count, edit buffer)
    out.extend(buffer[start..start + count])
  }

  scanner.finish(Adler.of(out))
  out
}
