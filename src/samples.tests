// Helpers for writing small trees in tests, and the files that are expected of them. The models use
// these too, so they call none of the program.
import ./dates { Day }

pub const test_day = Day { year: 2027, month: 1, day: 6 }

pub const dead_tom = "0 @I1@ INDI|1 NAME Tom /Lee/|1 DEAT Y"
pub const living_ann = "0 @I2@ INDI|1 NAME Ann /Lee/|1 BIRT|2 DATE 1985"

pub const dropped_for_ann =
  "this text was dropped, since it seems to name Ann /Lee/, who is withheld"

pub const wrote_one_person = "wrote 1 person (0 withheld), 0 families and 0 sources"

// Turns "0 @I1@ INDI|1 NAME Ann" into lines.
pub fn text_of(compact: Str) -> Text { compact.replace("|", "\n") + "\n" }

// Puts a header and a trailer around records that are written as for `text_of`.
pub fn file_of(compact: Str) -> Text { text_of("0 HEAD|{compact}|0 TRLR") }

// The lines that end the header of every cut, and the record that follows it.
pub fn submitter(id: Str = "X1") -> Text { "1 SUBM @{id}@|0 @{id}@ SUBM|1 NAME Withheld" }

// Returns the file that has these records, as it's cut from a tree with an empty header.
pub fn output_of(records: Str) -> Text { file_of("{submitter()}|{records}") }

// The result is little-endian, with no byte order mark.
pub fn utf16_of(text: Str) -> List<u8> {
  var file = List<u8>()
  for c in text.chars {
    if Int(c) < 0x10000 {
      file.put_le16(u16(Int(c)))
    } else {
      file.put_le16(u16(0xd7c0 + Int(c) / 0x400))
      file.put_le16(u16(0xdc00 + Int(c) % 0x400))
    }
  }

  file
}
