// Joins a line's value to the CONC and CONT lines that continue it.
//
// The two ways differ only where one such line is under another. A picture's FILE is joined at any
// depth. The search for names takes the inner line as a text of its own, and its warning numbers
// the line that it's under.
import ./gedcom { Line, Record }
import ./tags { Tag }

// An item for each line, with the text that begins there. It's empty if none was asked for.
pub type Texts = List<List<u8>>

// Returns the text that's sent, with each CONC or CONT joined to the line that it's directly under.
pub fn sent_one_level_deep(record: Record, sent: [Bool]) -> Texts {
  join(record.lines, (at, line) => {
    if line.payload != :text or not sent[at] { return none }
    if line.tag.is_continuation() { line.parent } else { at }
  })
}

// Returns the text of the lines with this tag, however deep their CONC and CONT lines go.
pub fn tagged_at_any_depth(record: Record, tag: Tag) -> Texts {
  starts = record.text_starts()
  join(record.lines, (at, _) => if record.lines[starts[at]].tag == tag { starts[at] } else { none })
}

// `start_of` returns the position of the line that this one's value belongs to, or none to skip it.
fn join(lines: [Line], start_of: fn(Size, Line) -> Size?) -> Texts {
  var texts = List.filled(lines.size, List<u8>())
  for at, line in lines {
    start = start_of(at, line) else continue
    if line.tag == :cont { texts[start].push('\n') }
    texts[start].extend(line.value)
  }

  texts
}
