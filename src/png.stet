// Cleans a PNG before it's published. Its metadata may name its author, their folders or a place.

const signature: [u8] = [0x89, 'P', 'N', 'G', '\r', '\n', 0x1a, '\n']

// The chunks that affect how a picture looks.
const visible_chunks: [Str] = [
  "IHDR", "PLTE", "tRNS", "gAMA", "cHRM", "sRGB", "iCCP", "cICP", "IDAT", "IEND",
]

// Around its data, a chunk has four bytes each for its length, its kind and a checksum.
const chunk_overhead = 12

pub type Refusal =
  | not_png  // or it has been cut short
  | turned   // Without its Exif, it would be shown rotated or flipped.

pub fn without_metadata(file: [u8]) -> List<u8> {
  var rest = file.strip_prefix(signature) else fail Refusal.not_png
  var cleaned = List<u8>()
  cleaned.extend(signature)
  loop {
    size = Int(rest.be32(0) else fail Refusal.not_png) + chunk_overhead
    if size > rest.size { fail Refusal.not_png }

    kind = rest[4..8].utf8() else fail Refusal.not_png
    if kind == "eXIf" and orientation(rest[8..size - 4]) is some(2..=8) { fail Refusal.turned }
    if visible_chunks.has(kind) { cleaned.extend(rest[..size]) }
    if kind == "IEND" { return cleaned }
    rest = rest[size..]
  }
}

// ## Exif
// Its header has the byte order, the number 42, and where the picture's directory is. That's a
// count and then the entries, each with a tag, a type, a number of values and the value.

const entry_size = 12
const orientation_tag = 274
const short_type = 3

type ExifReader { bytes: [u8], is_big_endian: Bool }

fn ExifReader.short(self, at: Int) -> u16? {
  if @is_big_endian { @bytes.be16(at) } else { @bytes.le16(at) }
}

fn ExifReader.long(self, at: Int) -> u32? {
  if @is_big_endian { @bytes.be32(at) } else { @bytes.le32(at) }
}

// Returns none if it's missing or can't be read.
fn orientation(contents: [u8]) -> u16? {
  // Some converters keep the label that Exif has in a JPEG.
  bytes = contents.strip_prefix("Exif\0\0") else contents
  exif = ExifReader { bytes, is_big_endian: bytes.starts_with("MM") }
  if not (exif.is_big_endian or bytes.starts_with("II")) or exif.short(2) != 42 { return none }

  directory = Int(try exif.long(4))
  for i in 0..Int(try exif.short(directory)) {
    entry = directory + 2 + i * entry_size
    tag = try exif.short(entry)
    if tag != orientation_tag { continue }
    is_one_short = exif.short(entry + 2) == short_type and exif.long(entry + 4) == 1
    return if is_one_short { exif.short(entry + 8) } else { none }
  }

  none
}
