// Writes a bitmap as a PNG picture of one bit for each pixel, without compression.
import crc
import ./bitmap { Bitmap, Span }
import ./font { Scale }

const signature: List<u8> = [0x89, 'P', 'N', 'G', '\r', '\n', 0x1a, '\n']
const paper_and_ink: List<u8> = [0xff, 0xff, 0xff, 0, 0, 0]
pub const max_side = 0x7fff_ffff
const max_block_size = 0xffff
const max_chunk_size = 1 << 20

// Draws each pixel as a square of `zoom` by `zoom`.
pub fn encode(picture: Bitmap, zoom: Scale) -> List<u8> {
  require picture.width > 0, picture.height > 0
  proved require max(picture.width, picture.height) * zoom <= max_side

  var header = List<u8>()
  header.put_be32(u32(picture.width * zoom))
  header.put_be32(u32(picture.height * zoom))
  header.extend([1, 3, 0, 0, 0])  // one bit, a palette, deflate, plain filters, no interlacing

  var out = signature
  put_chunk(edit out, "IHDR", header)
  put_chunk(edit out, "PLTE", paper_and_ink)
  for part in zlib_stored(scanlines(picture, zoom)).chunks(max_chunk_size) {
    put_chunk(edit out, "IDAT", part)
  }

  put_chunk(edit out, "IEND", [])
  out
}

fn scanlines(picture: Bitmap, zoom: Scale) -> List<u8> {
  var out = List<u8>()
  for y in 0..picture.height {
    var row = Bitmap.blank(picture.width * zoom, 1)
    picture.each_run(y, run => row.fill(Span { start: run.start * zoom, end: run.end * zoom }, 0))
    for _ in 0..zoom {
      out.push(0)  // The row isn't filtered.
      row.put_row(0, edit out)
    }
  }

  out
}

fn put_chunk(edit out: List<u8>, kind: Str, contents: [u8]) {
  out.put_be32(u32(contents.size))
  out.extend(kind)
  out.extend(contents)
  out.put_be32(crc.crc32(crc.crc32(0, kind), contents))
}

// Wraps bytes in a zlib stream (RFC 1950) of stored blocks (RFC 1951, section 3.2.4).
fn zlib_stored(bytes: [u8]) -> List<u8> {
  var out: List<u8> = [0x78, 0x01]
  for start in 0..bytes.size by max_block_size {
    end = min(start + max_block_size, bytes.size)
    out.push(if end == bytes.size { 1 } else { 0 })
    out.put_le16(u16(end - start))
    out.put_le16(~u16(end - start))
    out.extend(bytes[start..end])
  }

  out.put_be32(adler32(bytes))
  out
}

fn adler32(bytes: [u8]) -> u32 {
  var low = 1, high = 0
  for block in bytes.chunks(max_block_size) {
    for byte in block {
      low += byte
      high += low
    }

    low %= 65521
    high %= 65521
  }

  u32(high * 65536 + low)
}
