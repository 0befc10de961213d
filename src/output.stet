// Writes a cut as GEDCOM. Lines are copied byte for byte, apart from family links. A record whose
// first line isn't sent gets a bare one.
import ./cut { Cut }
import ./extract { Extract, can_rename_placeholders, has_whole_pointers }
import ./gedcom { Document, Line, Record, RecordId }
import ./ids { Ids, is_fitting }
import ./layout
import ./tags { Tag }

type Writer { bytes: List<u8> = [], line_ending: Str }

fn Writer.add_line(edit self, line: [u8]) {
  @bytes.extend(line)
  @bytes.extend(@line_ending)
}

pub fn write(document: Document, cut: Cut) -> List<u8> {
  proved require has_whole_pointers(document.records, cut.extract)
  proved require can_rename_placeholders(document.records, cut.treatments, cut.extract)

  order = cut.extract.keys().sorted()
  write_in_order(document, cut, Ids.new(document, cut.treatments, order), order)
}

fn write_in_order(document: Document, cut: Cut, ids: Ids, order: [RecordId]) -> List<u8> {
  // Each chosen record is written once, with a fitting id that the pointers to it use too.
  proved require is_permutation(order, cut.extract.keys())
  proved require every id, name in ids.by_record { is_fitting(name, document, cut.treatments, id) }
  proved require layout.spells_pointers_right(document.records, cut.extract, ids)

  // The file is the header, those records and the trailer, and nothing else.
  claim document.records.size > 0
    and result
      == layout.header_text(format_lines(document.records[0]), ids.submitter, document.line_ending)
        + order.flat_map(
          id => layout.record_text(document.records, cut.extract, ids, id, document.line_ending)
        )
        + "0 TRLR"
        + document.line_ending

  var writer = Writer { line_ending: document.line_ending }
  writer.add_header(format_lines(document.records[0]), ids.submitter)
  writer.add_records(document.records, cut.extract, ids, order)
  writer.add_line("0 TRLR")
  writer.bytes
}

fn Writer.add_records(edit self, records: [Record], extract: Extract, ids: Ids, order: [RecordId]) {
  claim @bytes
    == old @bytes
      + order.flat_map(id => layout.record_text(records, extract, ids, id, @line_ending))

  for id in order { @add_record(records, extract, ids, id) }
}

fn Writer.add_record(edit self, records: [Record], extract: Extract, ids: Ids, id: RecordId) {
  claim @bytes == old @bytes + layout.record_text(records, extract, ids, id, @line_ending)

  lines = records[id].lines
  sent = extract[id]
  if not sent[0] {
    @add_line(concat(["0 @", ids.by_record[id], "@ ", lines[0].tag.spelling()]))
  }

  spec start = @bytes
  for at, is_sent in sent {
    invariant @bytes == start + layout.lines_text(lines, sent, at, ids, @line_ending)

    if is_sent { @add_copy(lines[at], ids) }
  }
}

// A family link is the only pointer that can lead to a placeholder, whose id may be a new one.
fn Writer.add_copy(edit self, line: Line, ids: Ids) {
  claim @bytes == old @bytes + layout.line_text(line, ids) + @line_ending

  if line.is_family_link() and line.payload is :pointer(target) {
    @add_line(concat(["1 ", line.tag.spelling(), " @", ids.by_record[target], "@"]))
  } else {
    @add_line(line.raw)
  }
}

// GEDCOM 5.5 requires a submitter with a name.
fn Writer.add_header(edit self, kept: [Line], submitter: [u8]) {
  claim @bytes == old @bytes + layout.header_text(kept, submitter, @line_ending)

  @add_line("0 HEAD")
  for line in kept { @add_line(line.raw) }
  @add_line(concat(["1 SUBM @", submitter, "@"]))
  @add_line(concat(["0 @", submitter, "@ SUBM"]))
  @add_line("1 NAME Withheld")
}

// The header and the submitter's record describe a living person, the tree's owner. So this keeps
// just what a program needs to read the file.
fn format_lines(header: Record) -> List<Line> {
  claim every line in result { header.lines.has(line) and line.payload == :text }

  var sent: List<Bool> = [true], kept = List<Line>()
  for line in header.lines[1..] {
    is_sent = sent[line.parent] and line.payload == :text and describes_format(line.level, line.tag)
    if is_sent { kept.push(line) }
    sent.push(is_sent)
  }

  kept
}

fn describes_format(level: Size, tag: Tag) -> Bool {
  if level == 1 {
    return tag is :gedc | :char | :lang | :plac | :schma | :sour | :dest
  }

  tag is :vers | :form | :tag | :name
}
