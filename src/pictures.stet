// Finds the pictures in records. One that's written out begins with an OBJE line, just as a record
// of its own does. Pictures with the same FILE text are one picture.
import ./gedcom { Record, RecordId }

// `at` is the position of a FILE line in its record, and `picture` that of the OBJE line above it.
pub data File { at: Size, picture: Size, text: List<u8> }

// Returns the record's files that aren't blank, each with its CONC and CONT lines joined to it.
pub fn files_in(record: Record) -> List<File> {
  claim every file in result { is_under_picture(record, file) }

  lines = record.lines
  if not lines.any(line => line.tag == :file) { return [] }
  starts = record.text_starts()
  var texts = Map<Size, List<u8>>()
  for at, line in lines {
    if lines[starts[at]].tag != :file { continue }
    edit text = texts.get_or_insert(starts[at], [])
    if line.tag == :cont { text.push('\n') }
    text.extend(line.value)
  }

  texts
    .map((at, text) => File { at, picture: lines[at].parent, text })
    .filter(file => lines[file.picture].tag == :obje and not file.text.trim().is_empty())
}

spec fn is_under_picture(record: Record, file: File) -> Bool {
  file.at < record.lines.size
    and file.picture < record.lines.size
    and record.lines[file.at].parent == file.picture
    and record.lines[file.picture].tag == :obje
}

// The record has a picture with this FILE text, either written out or in a record that it points
// to.
pub spec fn has_picture(records: [Record], id: RecordId, text: [u8]) -> Bool {
  record = records.get(id) else return false
  has_file(record, text) or any line in record.lines {
    line.payload is :pointer(target)
      and records.get(target) is some(other)
      and other.kind is :source | :attachment
      and has_file(other, text)
  }
}

spec fn has_file(record: Record, text: [u8]) -> Bool {
  any file in files_in(record) { file.text == text }
}
