// Nothing here reads a chunk's checksum.
fn chunk(kind: Str, contents: [u8]) -> List<u8> {
  concat([bytes_of(contents.size, 4, true), kind, contents, "0000"])
}

fn bytes_of(number: Int, width: Int, is_big_endian: Bool) -> List<u8> {
  low_first = List.filled_by(width, i => u8.wrap(number >> (8 * i)))
  if is_big_endian { low_first.reversed() } else { low_first }
}

pub fn png_of(chunks: [(Str, Str)]) -> List<u8> {
  concat([signature, chunks.flat_map(((kind, contents)) => chunk(kind, contents))])
}

// It's 200 by 400.
pub fn png_with_exif(exif: [u8], is_after_pixels: Bool = false) -> List<u8> {
  header = chunk("IHDR", [0, 0, 0, 200, 0, 0, 1, 144, 8, 2, 0, 0, 0])
  (tags, pixels) = (chunk("eXIf", exif), chunk("IDAT", "pixels"))
  middle = if is_after_pixels { pixels + tags } else { tags + pixels }
  concat([signature, header, middle, chunk("IEND", "")])
}

// Each entry is a tag and its 16-bit value. Orientation's tag is 274. `gap` is the number of bytes
// between the header and the entries.
pub fn exif_of(entries: [(Int, Int)], is_big_endian: Bool, gap: Int = 0) -> List<u8> {
  var numbers: List<(Int, Int)> = [(42, 2), (8 + gap, 4)]  // each with its width
  numbers.extend(List.filled(gap, (0, 1)))
  numbers.push((entries.size, 2))
  for (tag, value) in entries {
    numbers.extend([(tag, 2), (3, 2), (1, 4), (value, 2), (0, 2)])
  }

  numbers.push((0, 4))

  order = if is_big_endian { "MM" } else { "II" }
  concat([order, numbers.flat_map(((number, width)) => bytes_of(number, width, is_big_endian))])
}

test "metadata is dropped, and so is whatever follows the end" {
  tagged = png_of([
    ("IHDR", "size"), ("eXIf", "place"), ("IDAT", "pixels"), ("tEXt", "author"), ("IEND", ""),
    ("IDAT", "extra"),
  ])
  expect without_metadata(tagged) == png_of([("IHDR", "size"), ("IDAT", "pixels"), ("IEND", "")])
}

test "a file that's cut short anywhere, or isn't a PNG, is refused" {
  whole = png_of([("IHDR", "size"), ("IDAT", "pixels"), ("IEND", "")])
  for size in 0..whole.size { expect without_metadata(whole[..size]) fails Refusal.not_png }
  expect without_metadata("<svg></svg>") fails Refusal.not_png
}

test "Exif that's cut short before its Orientation's end is unreadable" {
  whole = exif_of([(256, 6), (274, 6)], each(false, true))
  for size in 0..=whole.size {
    expect orientation(whole[..size]) == if size < whole.size - 6 { none } else { some(6) }
  }
}

test "so is Exif with a damaged header, or a damaged tag, type or number of values" {
  var exif = exif_of([(274, 6)], each(false, true))
  exif[each(0, 1, 2, 3, 4, 5, 6, 7, 10, 11, 12, 13, 14, 15, 16, 17)] = 0xff
  expect without_metadata(png_with_exif(exif)) == without_metadata(png_with_exif(""))
}

test "the tag is found behind a JPEG's label, and in a second Exif chunk" {
  exif = exif_of([(274, 6)], true)
  expect without_metadata(png_with_exif(concat(["Exif\0\0", exif]))) fails Refusal.turned
  twice = concat([signature, chunk("eXIf", "my home"), chunk("eXIf", exif), chunk("IEND", "")])
  expect without_metadata(twice) fails Refusal.turned
}
