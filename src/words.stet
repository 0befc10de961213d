// Splits a tree's text into words, spelled so that two ways of writing one word are equal.
import unicode
import ./encoding
import ./gedcom { Record }

pub type Word = List<u8>

// How the bytes outside ASCII are read.
pub type Charset = unicode | windows_1252 | ansel | other

// A header often names an older charset than the one that the file has since been saved in.
pub fn Charset.of(records: [Record]) -> Charset {
  name = (records.first()?.value_of(:char) else []).trim().upper_ascii().utf8_lossy()
  stated = charset_named(name)
  if stated == :unicode or records.all(record => is_unicode(record)) { :unicode } else { stated }
}

// GEDCOM 7 names none, and is always in UTF-8.
table charset_named(name: Str) -> Charset {
  "" or "UTF-8" or "UTF8" or "UTF-16" or "UNICODE" => :unicode
  "ANSI" or "WINDOWS" or "IBM WINDOWS" or "WINDOWS-1252" or "CP1252" => :windows_1252
  "ASCII" or "ISO-8859-1" or "ISO8859-1" or "LATIN1" => :windows_1252
  "ANSEL" => :ansel
  else    => :other
}

// The values are joined, since a character may be split between two lines.
fn is_unicode(record: Record) -> Bool {
  if record.lines.all(line => line.value.is_ascii()) { return true }
  text = record.lines.flat_map(line => copy line.value)
  var at = 0
  while encoding.char_at(text, at) is some((_, size)) { at += size }
  at == text.size
}

// A word is a run of letters and their accents.
pub fn Charset.words_in(self, text: [u8]) -> List<Word> {
  if text.is_ascii() {
    return text.lower_ascii()
      .split_where(byte => not byte.is_letter())
      .filter(word => not word.is_empty())
      .map(word => copy word)
  }

  var letters = "", is_in_word = false
  for c in @decode(text).chars {
    is_in_word = unicode.is_letter(c) or (is_in_word and is_accent(c))
    letters.push_char(if is_in_word { c } else { ' ' })
  }

  without_case(letters).words().map(word => copy word.bytes)
}

fn is_accent(c: Char) -> Bool {
  unicode.category(c) is :nonspacing_mark | :spacing_mark and not unicode.is_default_ignorable(c)
}

// Unicode's folding leaves out two rules. Turkish pairs ı with I and i with İ, and Greek is written
// without accents when it's in capitals.
fn without_case(text: Str) -> Text {
  var plain = "", is_greek = false
  for c in unicode.nfd(unicode.fold_full(unicode.nfd(text))).chars {
    if not is_accent(c) { is_greek = unicode.script(c) == :greek } else if is_greek { continue }
    plain.push_char(c)
  }

  plain.replace("ı", "i").replace("i\u{307}", "i")
}

// UTF-8's curly quotes and dashes get pasted into files of every kind.
const pasted_marks = ['‘', '’', '“', '”', '–', '—']

fn Charset.decode(self, text: [u8]) -> Text {
  var decoded = "", at = 0
  while at < text.size {
    (c, size) = match encoding.char_at(text, at) {
      some((c, size)) if self == :unicode or size == 1 or pasted_marks.has(c) => (c, size)
      else => (@char_for(text[at]), Size(1))
    }

    decoded.push_char(c)
    at += size
  }

  decoded
}

// Reads a byte outside ASCII that stands alone. In Unicode, it most likely came from Windows-1252.
// Some of ANSEL's gaps and signs are where that has its spaces and quotes.
fn Charset.char_for(self, byte: u8) -> Char {
  match self {
    :unicode | :windows_1252 => windows_char(byte)
    :ansel if byte <= 0xa0 or byte is 0xab | 0xbb => ' '
    :ansel | :other => unknown_letter(byte)
  }
}

// Windows-1252 is Latin-1, with eight more letters and some punctuation. That's read as a space.
fn windows_char(byte: u8) -> Char {
  match byte {
    0x83 => 'ƒ'
    0x8a => 'Š'
    0x8c => 'Œ'
    0x8e => 'Ž'
    0x9a => 'š'
    0x9c => 'œ'
    0x9e => 'ž'
    0x9f => 'Ÿ'
    0xa0..=0xff => Char(byte)
    else => ' '
  }
}

// Gives each byte a letter of its own that has no case, from among the Chinese characters.
fn unknown_letter(byte: u8) -> Char { Char(0x4e00 + u32(byte)) }
