// Lets the rest of the program treat every file as bytes in which ASCII stands for itself. That's
// already true of ANSEL, UTF-8 and the code pages, so only a byte order mark and UTF-16 need work.

pub type Units = bytes | little_endian | big_endian

// `mark` is the byte order mark that the file began with, which may be empty.
pub data Encoding { mark: List<u8>, units: Units }

pub data HalfAUnit {}

// Without a mark, UTF-16 is known by the zero byte in the file's first character.
fn detect(file: [u8]) -> Encoding {
  (mark_size, units) = match file {
    [0xef, 0xbb, 0xbf, ..] => (3, Units.bytes)
    [0xff, 0xfe, ..] => (2, Units.little_endian)
    [0xfe, 0xff, ..] => (2, Units.big_endian)
    ['0', 0, ..] => (0, Units.little_endian)
    [0, '0', ..] => (0, Units.big_endian)
    else => (0, Units.bytes)
  }

  Encoding { mark: copy file[..mark_size], units }
}

// Each UTF-16 unit is converted as UTF-8 would convert a character, even if it's half of a pair. A
// real conversion would lose a character that's split between two lines of a note.
pub fn decode(take file: List<u8>) -> (Encoding, List<u8>) {
  encoding = detect(file)
  file.remove_range(0, encoding.mark.size)
  if encoding.units == :bytes { return (encoding, file) }
  if file.size % 2 != 0 { fail HalfAUnit {} }

  var text = List<u8>()
  for at in 0..file.size by 2 {
    unit = if encoding.units == :big_endian { file.load_be16(at) } else { file.load_le16(at) }
    if unit < 0x80 {
      text.push(u8(unit))
    } else if unit < 0x800 {
      text.extend([0xc0 | u8(unit >> 6), low_bits(unit)])
    } else {
      text.extend([0xe0 | u8(unit >> 12), low_bits(unit >> 6), low_bits(unit)])
    }
  }

  (encoding, text)
}

fn low_bits(unit: u16) -> u8 { 0x80 | u8(unit & 0x3f) }

// Returns the character at this offset in what `decode` returned, and its size, if the bytes there
// are UTF-8 or both halves of a UTF-16 pair.
pub fn char_at(text: [u8], at: Size) -> (Char, Size)? {
  [0xed, a, b, 0xed, c, d, ..] = text[at..] else return text.decode_char(at)
  if not (a is 0xa0..=0xaf and c is 0xb0..=0xbf) { return text.decode_char(at) }
  (Char(0x10000 + 0x400 * half_of_pair(a, b) + half_of_pair(c, d)), 6)
}

fn half_of_pair(high: u8, low: u8) -> u32 { 0x40 * u32(high & 0x0f) + u32(low & 0x3f) }

// Undoes `decode`. `text` is made of ASCII and of whole lines or values that `decode` returned.
pub fn Encoding.encode(self, text: [u8]) -> List<u8> {
  if @units == :bytes { return concat([@mark, text]) }

  var file = copy @mark, at = 0
  while at < text.size {
    first = text[at]
    (size, bits) = if first < 0x80 {
      (1, first)
    } else if first < 0xe0 {
      (2, first & 0x1f)
    } else {
      (3, first & 0x0f)
    }

    var unit = u16(bits)
    for byte in text[at + 1..at + size] { unit = (unit << 6) | u16(byte & 0x3f) }
    if @units == :big_endian { file.put_be16(unit) } else { file.put_le16(unit) }
    at += size
  }

  file
}

test "any file that's accepted is restored exactly" (rest: List<u8>) {
  for start in ["".bytes, [0xef, 0xbb, 0xbf], [0xff, 0xfe], [0xfe, 0xff], ['0', 0], [0, '0']] {
    file = concat([start, rest, rest])
    (encoding, text) = decode(file)
    expect encoding.encode(text) == file
  }
}

test "every UTF-16 unit is restored, and only ASCII decodes as ASCII" {
  var file: List<u8> = [0xff, 0xfe]
  for unit in 0..0x10000 { file.put_le16(u16(unit)) }
  (encoding, text) = decode(file)
  expect encoding.encode(text) == file and text.count(byte => byte < 0x80) == 0x80
}

test "the mark is taken off, and UTF-16 reads as UTF-8" {
  expect decode([0xef, 0xbb, 0xbf, '0']).1 == "0".bytes
  expect decode([0xfe, 0xff, 0, '0', 0, 0xe9, 0x20, 0xac]).1 == "0é€".bytes
  expect decode(['0', 0, ' ']) fails HalfAUnit {}
}
