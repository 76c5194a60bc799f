// A PNG file is a signature and then a series of chunks.
import crc
import cursor

pub const signature: [u8] = [0x89, 'P', 'N', 'G', '\r', '\n', 0x1a, '\n']

pub table Problem | message: Str {
  not_png         | "it isn't a PNG file"
  not_indexed     | "it isn't an indexed picture. Convert it to indexed color, and export it again"
  damaged         | "the PNG file is damaged or incomplete"
  turned          | "its Exif orientation flips or turns it. Save it the right way up, without the tag"
  not_square      | "its pixels aren't square. Resample it to the same resolution across and down"
}

// The bits in each pixel of an indexed picture.
pub type Depth = Int where it is 1 | 2 | 4 | 8

// The header's color type for a picture that has a palette.
pub const indexed_color: u8 = 3

pub data Chunk { kind: [u8], body: [u8] }

// A reader may only skip a chunk whose kind starts with a small letter.
pub fn Chunk.is_critical(self) -> Bool { @kind[0] & 0x20 == 0 }

// The bytes of a chunk's size, kind and checksum.
pub const frame_size = 12

// Returns the chunks before the one that ends the file.
pub fn split(file: [u8]) -> List<Chunk> fails Problem {
  var input = cursor.new(file.strip_prefix(signature) else fail Problem.not_png)
  var chunks = List<Chunk>()
  loop {
    chunk = read_chunk(edit input) catch _ { fail Problem.damaged }
    if chunk.kind == "IEND".bytes { return chunks }
    chunks.push(chunk)
  }
}

// Returns the bodies of all the chunks of one kind, from a file that `split` accepts. They're moved
// to the front of the file's own memory, since they're nearly all of it.
pub fn join_bodies(take file: List<u8>, kind: Str) -> List<u8> {
  var at = signature.size, end = 0
  while file[at + 4..at + 8] != "IEND".bytes {
    size = Int(file.load_be32(at))
    if file[at + 4..at + 8] == kind.bytes {
      file.copy_items(at + 8, end, size)
      end += size
    }

    at += size + frame_size
  }

  file.truncate(end)
  file
}

pub fn append(edit file: List<u8>, chunk: Chunk) {
  file.put_be32(u32(chunk.body.size))
  file.extend(chunk.kind)
  file.extend(chunk.body)
  file.put_be32(chunk.checksum())
}

fn read_chunk(edit input: cursor.Cursor) -> Chunk {
  size = input.be32()
  chunk = Chunk { kind: input.bytes(4), body: input.bytes(size) }
  if input.be32() != chunk.checksum() { fail Problem.damaged }
  chunk
}

fn Chunk.checksum(self) -> u32 { crc.crc32(crc.crc32(0, @kind), @body) }
