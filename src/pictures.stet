// Finds the pictures in records. One that's written out begins with an OBJE line, just as a record
// of its own does. Pictures with the same FILE text are one picture.
import ./extract { Unwanted }
import ./gedcom { Record, RecordId }

// `at` is the position of a FILE line in its record, and `picture` that of the OBJE line above it.
pub data File { at: Size, picture: Size, text: List<u8> }

// Returns the record's files that aren't blank, each with its CONC and CONT lines joined to it.
pub fn files_in(record: Record) -> List<File> {
  claim every file in result { is_under_picture(record, file) }

  lines = record.lines
  if not lines.any(line => line.tag == :file) { return [] }
  starts = record.text_starts()
  var texts = Map<Size, List<u8>>()
  for at, line in lines {
    if lines[starts[at]].tag != :file { continue }
    edit text = texts.get_or_insert(starts[at], [])
    if line.tag == :cont { text.push('\n') }
    text.extend(line.value)
  }

  texts
    .map((at, text) => File { at, picture: lines[at].parent, text })
    .filter(file => lines[file.picture].tag == :obje and not file.text.trim().is_empty())
}

spec fn is_under_picture(record: Record, file: File) -> Bool {
  file.at < record.lines.size
    and file.picture < record.lines.size
    and record.lines[file.at].parent == file.picture
    and record.lines[file.picture].tag == :obje
}

// The record has a picture with this FILE text, either written out or in a record that it points
// to.
pub spec fn has_picture(records: [Record], id: RecordId, text: [u8]) -> Bool {
  record = records.get(id) else return false
  has_file(record, text) or any line in record.lines {
    line.payload is :pointer(target)
      and records.get(target) is some(other)
      and other.kind is :source | :attachment
      and has_file(other, text)
  }
}

spec fn has_file(record: Record, text: [u8]) -> Bool {
  any file in files_in(record) { file.text == text }
}

// What may be shared with the living. A file stands for every picture that has that text.
pub type Item = record(RecordId) | file(List<u8>)

// For each item, the others that are shared if it is, apart from those that a record points to.
pub type Ties = Map<Item, List<Item>>

pub fn ties_in(records: [Record]) -> Ties {
  claim every id, record in records {
    every file in files_in(record) {
      result.get(:record(id)) is some(items) and items.has(:file(file.text))
    }
  }

  var ties = Ties()
  for id, record in records {
    files = files_in(record)
    if files.is_empty() { continue }
    ties[:record(id)] = files.map(file => :file(file.text))
    for (text, item) in ties_from_files(record, files) {
      ties.get_or_insert(:file(text), []).push(item)
    }
  }

  ties
}

// A picture's first file is tied both ways to its others. It also leads to what the picture's lines
// point to, and to any picture that's written out under it.
fn ties_from_files(record: Record, files: [File]) -> List<(List<u8>, Item)> {
  var first_files = Map<Size, List<u8>>(), ties = List<(List<u8>, Item)>()
  for file in files {
    first = first_files.get_or_insert(file.picture, file.text)
    if first != file.text {
      ties.extend([(first, :file(file.text)), (file.text, :file(first))])
    }
  }

  var pictures = List<Size?>()  // the innermost picture with a file that each line is part of
  for at, line in record.lines {
    outer = if at == 0 { none } else { pictures[line.parent] }
    pictures.push(if first_files.has(at) { at } else { outer })
    if pictures[at] is some(picture) and line.payload is :pointer(target) {
      ties.push((first_files[picture], :record(target)))
    }

    if outer is some(picture) and first_files.get(at) is some(inner) {
      ties.push((first_files[picture], :file(inner)))
    }
  }

  ties
}

// Returns the OBJE line of each picture that has one of these files.
pub fn lines_of(records: [Record], shared: Set<Item>) -> Unwanted {
  claim every id, record in records {
    every file in files_in(record) {
      if shared.has(:file(file.text)) {
        result.get(id) is some(positions) and positions.has(file.picture)
      }
    }
  }

  var lines = Unwanted()
  if shared.is_empty() { return lines }
  for id, record in records {
    files = files_in(record).filter(file => shared.has(:file(file.text)))
    if not files.is_empty() { lines[id] = files.map(file => file.picture) }
  }

  lines
}
