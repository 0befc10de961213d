import ./gedcom
import ./samples { file_of }

test "the two ways of joining differ only for a CONC or a CONT under another" {
  input = file_of("0 OBJE|1 FILE a|2 CONC b|3 CONC c|2 CONT d")
  record = gedcom.parse(input).records[1]
  sent = record.lines.map(_ => true)
  expect sent_one_level_deep(record, sent).map(text => text.utf8_lossy())
    == ["", "ab\nd", "c", "", ""]
  expect tagged_at_any_depth(record, :file).map(text => text.utf8_lossy())
    == ["", "abc\nd", "", "", ""]
}
