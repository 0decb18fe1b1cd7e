// Made-up PNG files.

const signature: [u8] = [0x89, 'P', 'N', 'G', '\r', '\n', 0x1a, '\n']

// The server doesn't read a chunk's checksum.
pub fn chunk(kind: Str, contents: [u8]) -> List<u8> {
  concat([bytes_of(contents.size, 4, true), kind, contents, "0000"])
}

fn bytes_of(number: Int, width: Int, is_big_endian: Bool) -> List<u8> {
  low_first = List.filled_by(width, i => u8.wrap(number >> (8 * i)))
  if is_big_endian { low_first.reversed() } else { low_first }
}

pub fn png_of(chunks: [(Str, Str)]) -> List<u8> {
  concat([signature, chunks.flat_map(((kind, contents)) => chunk(kind, contents))])
}

pub fn tagged_png() -> List<u8> {
  png_of([("IHDR", "size"), ("eXIf", "my home"), ("IDAT", "pixels"), ("IEND", "")])
}

// It's 200 by 400.
pub fn png_with_exif(exif: [u8], is_after_pixels: Bool = false) -> List<u8> {
  header = chunk("IHDR", [0, 0, 0, 200, 0, 0, 1, 144, 8, 2, 0, 0, 0])
  (tags, pixels) = (chunk("eXIf", exif), chunk("IDAT", "pixels"))
  middle = if is_after_pixels { pixels + tags } else { tags + pixels }
  concat([signature, header, middle, chunk("IEND", "")])
}

// Each entry is a tag and its 16-bit value. Orientation's tag is 274. `gap` is the number of bytes
// between the header and the entries.
pub fn exif_of(entries: [(Int, Int)], is_big_endian: Bool, gap: Int = 0) -> List<u8> {
  var numbers: List<(Int, Int)> = [(42, 2), (8 + gap, 4)]  // each with its width
  numbers.extend(List.filled(gap, (0, 1)))
  numbers.push((entries.size, 2))
  for (tag, value) in entries {
    numbers.extend([(tag, 2), (3, 2), (1, 4), (value, 2), (0, 2)])
  }

  numbers.push((0, 4))

  order = if is_big_endian { "MM" } else { "II" }
  concat([order, numbers.flat_map(((number, width)) => bytes_of(number, width, is_big_endian))])
}

pub fn png_of_size(bytes: Int) -> List<u8> {
  around_pixels = png_of([("IHDR", "size"), ("IDAT", ""), ("IEND", "")]).size
  png_of([("IHDR", "size"), ("IDAT", "p".repeat(bytes - around_pixels)), ("IEND", "")])
}
