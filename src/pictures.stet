// Finds the pictures in records. One that's written out begins with an OBJE line, just as a record
// of its own does. Pictures with the same FILE text are one picture.
import ./gedcom { Record, RecordId }
import ./texts

// `at` is the position of a FILE line in its record, and `picture` that of the OBJE line above it.
pub data File { at: Size, picture: Size, text: List<u8> }

// Returns the record's files that aren't blank, each with its CONC and CONT lines joined to it.
pub fn files_in(record: Record) -> List<File> {
  claim every file in result { is_under_picture(record, file) }

  lines = record.lines
  if not lines.any(line => line.tag == :file) { return [] }
  var files = List<File>()
  for at, text in take texts.tagged_at_any_depth(record, :file) {
    picture = lines[at].parent
    if lines[picture].tag == :obje and not text.trim().is_empty() {
      files.push(File { at, picture, text })
    }
  }

  files
}

spec fn is_under_picture(record: Record, file: File) -> Bool {
  file.at < record.lines.size
    and file.picture < record.lines.size
    and record.lines[file.at].parent == file.picture
    and record.lines[file.picture].tag == :obje
}

// The record has a picture with this FILE text, either written out or in a record that it points
// to.
pub spec fn has_picture(records: [Record], id: RecordId, text: [u8]) -> Bool {
  record = records.get(id) else return false
  has_file(record, text) or any line in record.lines {
    line.payload is :pointer(target)
      and records.get(target) is some(other)
      and other.kind is :source | :attachment
      and has_file(other, text)
  }
}

spec fn has_file(record: Record, text: [u8]) -> Bool {
  any file in files_in(record) { file.text == text }
}
