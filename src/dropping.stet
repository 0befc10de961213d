// Chooses the lines that `--drop-mentions` drops. What's under them goes as the branch is gathered.
import ./extract { Unwanted }
import ./gedcom { Line, Record, start_of_text }
import ./mentions { Mention, Mentions }

// Returns each line with a mention, and the first of whatever that line identifies.
pub fn lines_to_drop(records: [Record], mentions: Mentions) -> Unwanted {
  claim every id, found in mentions {
    id < records.size
      and result.get(id) is some(positions)
      and covers(positions, records[id].lines, found)
  }

  var lines = Unwanted()
  for id, found in mentions { lines[id] = lines_in(records[id], found) }
  lines
}

pub spec fn covers(positions: [Size], lines: [Line], found: [Mention]) -> Bool {
  every mention in found {
    positions.has(mention.at) and every whole: Size {
      if identifies(lines, start_of_text(lines, mention.at), whole) { positions.has(whole) }
    }
  }
}

fn lines_in(record: Record, found: [Mention]) -> List<Size> {
  claim covers(result, record.lines, found)

  starts = record.text_starts()
  found.map(mention => mention.at)
    + found.filter_map(mention => identified_by(record.lines, starts[mention.at]))
}

// The line at this position is the NAME of the repository that begins at `whole`, or the FILE or
// TITL of the picture that does. GEDCOM 5.5.1 puts the TITL under the FILE.
pub spec fn identifies(lines: [Line], at: Size, whole: Size) -> Bool {
  line = lines.get(at) else return false
  above = lines.get(line.parent) else return false
  match (above.tag, line.tag) {
    (:repo, :name) | (:obje, :file | :titl) => whole == line.parent
    (:file, :titl) => whole == above.parent and lines.get(whole)?.tag == :obje
    else => false
  }
}

fn identified_by(lines: [Line], at: Size) -> Size? {
  parent = lines[at].parent
  grandparent = lines[parent].parent
  match (lines[grandparent].tag, lines[parent].tag, lines[at].tag) {
    (_, :repo, :name) | (_, :obje, :file | :titl) => parent
    (:obje, :file, :titl) => grandparent
    else => none
  }
}
