import ./helpers/pngs { chunk, exif_of, png_of, png_with_exif }

test "metadata is dropped, and so is whatever follows the end" {
  tagged = png_of([
    ("IHDR", "size"), ("eXIf", "place"), ("IDAT", "pixels"), ("tEXt", "author"), ("IEND", ""),
    ("IDAT", "extra"),
  ])
  expect without_metadata(tagged) == png_of([("IHDR", "size"), ("IDAT", "pixels"), ("IEND", "")])
}

test "a file that's cut short anywhere, or isn't a PNG, is refused" {
  whole = png_of([("IHDR", "size"), ("IDAT", "pixels"), ("IEND", "")])
  for size in 0..whole.size { expect without_metadata(whole[..size]) fails Refusal.not_png }
  expect without_metadata("<svg></svg>") fails Refusal.not_png
}

test "Exif that's cut short before its Orientation's end is unreadable" {
  whole = exif_of([(256, 6), (274, 6)], each(false, true))
  for size in 0..=whole.size {
    expect orientation(whole[..size]) == if size < whole.size - 6 { none } else { some(6) }
  }
}

test "so is Exif with a damaged header, or a damaged tag, type or number of values" {
  var exif = exif_of([(274, 6)], each(false, true))
  exif[each(0, 1, 2, 3, 4, 5, 6, 7, 10, 11, 12, 13, 14, 15, 16, 17)] = 0xff
  expect without_metadata(png_with_exif(exif)) == without_metadata(png_with_exif(""))
}

test "the tag is found behind a JPEG's label, and in a second Exif chunk" {
  exif = exif_of([(274, 6)], true)
  expect without_metadata(png_with_exif(concat(["Exif\0\0", exif]))) fails Refusal.turned
  twice = concat([signature, chunk("eXIf", "my home"), chunk("eXIf", exif), chunk("IEND", "")])
  expect without_metadata(twice) fails Refusal.turned
}
