// Cleans a PNG before it's published. Its metadata may name its author, their folders or a place.

const signature: [u8] = [0x89, 'P', 'N', 'G', '\r', '\n', 0x1a, '\n']

// The chunks that affect how a picture looks.
const visible_chunks: [Str] = [
  "IHDR", "PLTE", "tRNS", "gAMA", "cHRM", "sRGB", "iCCP", "cICP", "IDAT", "IEND",
]

// Around its data, a chunk has four bytes each for its length, its kind and a checksum.
const chunk_overhead = 12

// Returns none if it isn't a PNG, or has been cut short.
pub fn without_metadata(file: [u8]) -> List<u8>? {
  var rest = try file.strip_prefix(signature), cleaned = List<u8>()
  cleaned.extend(signature)
  loop {
    size = Int(try rest.be32(0)) + chunk_overhead
    if size > rest.size { return none }

    kind = try rest[4..8].utf8()
    if visible_chunks.has(kind) { cleaned.extend(rest[..size]) }
    if kind == "IEND" { return cleaned }
    rest = rest[size..]
  }
}
