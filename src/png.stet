// An SVG can't hold a PPM, so its pixels go inside it as a PNG.
import crc
import gzip
import ./picture { Picture }

const signature: [u8; 8] = [0x89, 'P', 'N', 'G', '\r', '\n', 0x1a, '\n']

pub fn encode(picture: Picture) -> List<u8> {
  // Eight bits each of red, green and blue, with the standard methods and no interlacing.
  header = concat([u32(picture.width).be_bytes(), u32(picture.height).be_bytes(), [8, 2, 0, 0, 0]])
  var rows = List<u8>()
  for row in picture.rgb.chunks(3 * picture.width) {
    rows.push(0)  // The row isn't filtered.
    rows.extend(row)
  }

  concat([
    signature,
    chunk("IHDR", header),
    chunk("IDAT", gzip.compress(rows, :zlib)),
    chunk("IEND", []),
  ])
}

fn chunk(kind: Str, contents: [u8]) -> List<u8> {
  body = concat([kind, contents])
  concat([u32(contents.size).be_bytes(), body, crc.crc32(0, body).be_bytes()])
}
