// Writes a cut as GEDCOM. Lines are copied byte for byte, apart from family links. A record whose
// first line isn't sent gets a bare one.
import ./cut { Cut }
import ./gedcom { Document, Line, Record, RecordId }
import ./tags { Tag }

type Writer { bytes: List<u8> = [], line_ending: Str }

fn Writer.add_line(edit self, line: [u8]) {
  @bytes.extend(line)
  @bytes.extend(@line_ending)
}

// Hands out X1, X2 and so on, skipping any that the input has.
type NewIds { last: Int = 0 }

fn NewIds.next(edit self, document: Document) -> List<u8> {
  loop {
    @last += 1
    id = "X{@last}"
    if not document.by_id.has(id.bytes) { return id.into_bytes() }
  }
}

pub fn write(document: Document, cut: Cut) -> List<u8> {
  var writer = Writer { line_ending: document.line_ending }, new_ids = NewIds {}
  writer.add_header(document.records[0], new_ids.next(document))

  in_order = cut.extract.keys().sorted()
  var ids = Map<RecordId, List<u8>>()
  for id in in_order {
    ids[id] = match document.records[id].id {
      some(name) if cut.treatments[id] != :placeholder or is_anonymous(name) => copy name
      else => new_ids.next(document)
    }
  }

  for id in in_order {
    record = document.records[id]
    if not cut.extract[id][0] {
      writer.add_line(concat(["0 @", ids[id], "@ {record.lines[0].tag.spelling()}"]))
    }

    for at, is_sent in cut.extract[id] {
      if is_sent { writer.add_copy(record.lines[at], ids) }
    }
  }

  writer.add_line("0 TRLR")
  writer.bytes
}

// An id such as I42 gives nothing away, but one such as AnnLee1990 would.
fn is_anonymous(id: [u8]) -> Bool { id[1..].all(byte => byte.is_digit()) }

// A family link is the only pointer that can lead to a placeholder, whose id may be a new one.
fn Writer.add_copy(edit self, line: Line, ids: Map<RecordId, List<u8>>) {
  if line.is_family_link() and line.payload is :pointer(target) {
    @add_line(concat(["1 {line.tag.spelling()} @", ids[target], "@"]))
  } else {
    @add_line(line.raw)
  }
}

// The header and the submitter's record describe a living person, the tree's owner. So this keeps
// just what a program needs to read the file. GEDCOM 5.5 requires a submitter with a name.
fn Writer.add_header(edit self, header: Record, submitter: [u8]) {
  @add_line("0 HEAD")
  var sent: List<Bool> = [true]
  for line in header.lines[1..] {
    is_sent = sent[line.parent] and line.payload == :text and describes_format(line.level, line.tag)
    if is_sent { @add_line(line.raw) }
    sent.push(is_sent)
  }

  @add_line(concat(["1 SUBM @", submitter, "@"]))
  @add_line(concat(["0 @", submitter, "@ SUBM"]))
  @add_line("1 NAME Withheld")
}

fn describes_format(level: Size, tag: Tag) -> Bool {
  if level == 1 {
    return tag is :gedc | :char | :lang | :plac | :schma | :sour | :dest
  }

  tag is :vers | :form | :tag | :name
}
