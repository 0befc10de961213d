// Says exactly which bytes a cut is written as. Only claims use this.
import ./extract { Extract }
import ./gedcom { Line, Record, RecordId, pointer_id }
import ./ids { Ids }

spec fn id_of(ids: Ids, id: RecordId) -> [u8] { ids.by_record.get(id) else [] }

pub spec fn line_text(line: Line, ids: Ids) -> [u8] {
  if line.is_family_link() and line.payload is :pointer(target) {
    "1 " + line.tag.spelling() + " @" + id_of(ids, target) + "@"
  } else {
    line.raw
  }
}

// The text of those that are sent, out of the first `count` lines.
pub spec fn lines_text(lines: [Line], sent: [Bool], count: Int, ids: Ids, ending: [u8]) -> [u8] {
  if count <= 0 { return [] }
  earlier = lines_text(lines, sent, count - 1, ids, ending)
  line = lines.get(count - 1) else return earlier
  if sent.get(count - 1) == true { earlier + line_text(line, ids) + ending } else { earlier }
}

pub spec fn record_text(
  records: [Record],
  extract: Extract,
  ids: Ids,
  id: RecordId,
  ending: [u8],
) -> [u8] {
  record = records.get(id) else return []
  sent = extract.get(id) else return []
  first = record.lines.first() else return []
  copied = lines_text(record.lines, sent, sent.size, ids, ending)
  if sent.first() == true { return copied }
  "0 @" + id_of(ids, id) + "@ " + first.tag.spelling() + ending + copied
}

pub spec fn header_text(kept: [Line], submitter: [u8], ending: [u8]) -> [u8] {
  "0 HEAD"
    + ending
    + kept.flat_map(line => line.raw + ending)
    + ("1 SUBM @" + submitter + "@" + ending)
    + ("0 @" + submitter + "@ SUBM" + ending)
    + ("1 NAME Withheld" + ending)
}

// The id that a line's `line_text` points to, if any.
spec fn written_pointer(line: Line, ids: Ids) -> [u8]? {
  if line.is_family_link() and line.payload is :pointer(target) { return id_of(ids, target) }
  if line.tag is :conc | :cont { none } else { pointer_id(line.value) }
}

// The id that a record's `record_text` begins with.
spec fn written_id(records: [Record], extract: Extract, ids: Ids, id: RecordId) -> [u8]? {
  if (try extract.get(id)).first() == true { (try records.get(id)).id } else { id_of(ids, id) }
}

// Each pointer, as it's spelled in the output, is the id of the record that it meant in the input.
pub spec fn spells_pointers_right(records: [Record], extract: Extract, ids: Ids) -> Bool {
  every id, sent in extract {
    id < records.size and every at, line in records[id].lines {
      if sent.get(at) == true and written_pointer(line, ids) is some(name) {
        line.payload is :pointer(target) and written_id(records, extract, ids, target) == name
      }
    }
  }
}
