// Writes a cut as GEDCOM. Lines are copied byte for byte, apart from family links. A record whose
// first line isn't sent gets a bare one.
import ./cut { Cut }
import ./gedcom { Document, Line, Record, RecordId }
import ./ids { Ids }
import ./tags { Tag }

type Writer { bytes: List<u8> = [], line_ending: Str }

fn Writer.add_line(edit self, line: [u8]) {
  @bytes.extend(line)
  @bytes.extend(@line_ending)
}

pub fn write(document: Document, cut: Cut) -> List<u8> {
  in_order = cut.extract.keys().sorted()
  ids = Ids.new(document, cut.treatments, in_order)
  var writer = Writer { line_ending: document.line_ending }
  writer.add_header(document.records[0], ids.submitter)
  for id in in_order {
    record = document.records[id]
    if not cut.extract[id][0] {
      writer.add_line(concat(["0 @", ids.by_record[id], "@ {record.lines[0].tag.spelling()}"]))
    }

    for at, is_sent in cut.extract[id] {
      if is_sent { writer.add_copy(record.lines[at], ids) }
    }
  }

  writer.add_line("0 TRLR")
  writer.bytes
}

// A family link is the only pointer that can lead to a placeholder, whose id may be a new one.
fn Writer.add_copy(edit self, line: Line, ids: Ids) {
  if line.is_family_link() and line.payload is :pointer(target) {
    @add_line(concat(["1 {line.tag.spelling()} @", ids.by_record[target], "@"]))
  } else {
    @add_line(line.raw)
  }
}

// The header and the submitter's record describe a living person, the tree's owner. So this keeps
// just what a program needs to read the file. GEDCOM 5.5 requires a submitter with a name.
fn Writer.add_header(edit self, header: Record, submitter: [u8]) {
  @add_line("0 HEAD")
  var sent: List<Bool> = [true]
  for line in header.lines[1..] {
    is_sent = sent[line.parent] and line.payload == :text and describes_format(line.level, line.tag)
    if is_sent { @add_line(line.raw) }
    sent.push(is_sent)
  }

  @add_line(concat(["1 SUBM @", submitter, "@"]))
  @add_line(concat(["0 @", submitter, "@ SUBM"]))
  @add_line("1 NAME Withheld")
}

fn describes_format(level: Size, tag: Tag) -> Bool {
  if level == 1 {
    return tag is :gedc | :char | :lang | :plac | :schma | :sour | :dest
  }

  tag is :vers | :form | :tag | :name
}
