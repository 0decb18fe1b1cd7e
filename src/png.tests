// A file with these chunks. Nothing here reads their checksums.
pub fn png_of(chunks: [(Str, Str)]) -> List<u8> {
  var file = List<u8>()
  file.extend(signature)
  for (kind, contents) in chunks {
    file.put_be32(u32(contents.size))
    file.extend("{kind}{contents}0000")
  }

  file
}

test "metadata is dropped, and so is whatever follows the end" {
  tagged = png_of([
    ("IHDR", "size"), ("eXIf", "place"), ("IDAT", "pixels"), ("tEXt", "author"), ("IEND", ""),
    ("IDAT", "extra"),
  ])
  expect without_metadata(tagged) == png_of([("IHDR", "size"), ("IDAT", "pixels"), ("IEND", "")])
}

test "a file that's cut short anywhere, or isn't a PNG, is refused" {
  whole = png_of([("IHDR", "size"), ("IDAT", "pixels"), ("IEND", "")])
  for size in 0..whole.size { expect without_metadata(whole[..size]) is none }
  expect without_metadata("<svg></svg>") is none
}
