// Reads GEDCOM into records. It works on bytes, so text in ANSEL, a code page or UTF-8 is never
// decoded, and can be written back exactly as it came.
import ./tags { Event, Kind, Tag }

// A record's position in `Document.records`.
pub type RecordId = Size

// What a line's value is. A pointer is broken if the file has no record that it could mean.
pub type Payload = text | pointer(RecordId) | broken

pub data Line {
  number: Size,  // in the file, from 1
  level: Size,
  parent: Size,  // the position in the record of the line that this one is under
  tag: Tag,
  raw: [u8],    // the whole line, without its indentation and its ending
  value: [u8],  // the end of `raw`
  payload: Payload = :text,
}

// `lines` begins with the record's own level 0 line. `id` has no @ signs.
pub data Record { id: [u8]?, kind: Kind, lines: List<Line> }

// The first record is the header. The trailer is left out.
pub type Document {
  pub readonly records: List<Record>,
  pub readonly by_id: Map<List<u8>, RecordId>,
  pub readonly line_ending: Str,
}
  claim is_index_of(@records, @by_id)
  claim every record in @records { is_well_formed(record.lines) }
  claim every record in @records {
    every line in record.lines { is_resolved(line, @by_id) }
  }

// Each id leads to its own record, so no two records have the same one.
pub spec fn is_index_of(records: [Record], by_id: Map<List<u8>, RecordId>) -> Bool {
  (every at, record in records {
    if record.id is some(id) { by_id.get(id) == at }
  }) and every id, at in by_id { at < records.size and records[at].id == id[..] }
}

pub spec fn is_well_formed(lines: [Line]) -> Bool {
  lines.size > 0 and lines[0].level == 0 and every line in lines { line.raw.ends_with(line.value) }
}

// A line's payload is what its text says. No pointer passes for text, or for one to another record.
pub spec fn is_resolved(line: Line, by_id: Map<List<u8>, RecordId>) -> Bool {
  match line.payload {
    :pointer(target) => pointer_id(line.value) is some(id) and by_id.get(id) == target
    :text => line.tag is :conc | :cont or pointer_id(line.value) is none
    :broken => true
  }
}

pub table Problem | message: Literal {
  no_header       | "a GEDCOM file has to begin with 0 HEAD"
  no_level        | "expected a level number at the start of the line"
  skipped_level   | "the level is more than one deeper than the line above"
  bad_id          | "expected an id between two @ signs"
  inner_id        | "only a line at level 0 can have an id"
  bad_tag         | "expected a tag"
  repeated_id     | "an earlier record has the same id"
  no_trailer      | "the file ends without 0 TRLR, so it may have been cut short"
  after_trailer   | "there's more after 0 TRLR"
}

pub data Invalid { line_number: Size, problem: Problem }

const line_breaks = ascii_set("\r\n")
const blanks = ascii_set(" \t")
const spaces = ascii_set(" ")
const digits = ascii_set_where(c => c.is_digit())
const tag_bytes = ascii_set_where(c => c.is_letter() or c.is_digit() or c is '_' | '-' | '.')
const dos_end_of_file: u8 = 0x1a

// A damaged file is refused, since a line that can't be placed could be anyone's.
pub fn parse(input: [u8]) -> Document {
  var records = List<Record>(), by_id = Map<List<u8>, RecordId>()
  var open_lines = List<Size>()  // the position of the latest line at each level
  var at = 0, number = 0, has_ended = false
  while at < input.size {
    invariant is_index_of(records, by_id)

    end = at + input[at..].find_in_or_end(line_breaks)
    raw = input[input.skip(at, blanks)..end]
    at = end + line_ending_at(input, end).size
    number += 1
    if raw.all(byte => byte == dos_end_of_file) { continue }
    if has_ended {
      fail Invalid { line_number: number, problem: :after_trailer }
    }

    (id, line) = parse_line(raw, number) catch problem {
      fail Invalid {
        line_number: number,
        problem: if records.is_empty() { :no_header } else { problem },
      }
    }

    if records.is_empty() and not (line.level == 0 and line.tag == :head) {
      fail Invalid { line_number: number, problem: :no_header }
    }

    if line.level > open_lines.size {
      fail Invalid { line_number: number, problem: :skipped_level }
    }

    if line.level > 0 {
      open_lines.truncate(line.level)
      edit lines = records[records.size - 1].lines
      lines.push(Line { ..line, parent: open_lines[line.level - 1] })
      open_lines.push(lines.size - 1)
    } else if line.tag == :trlr {
      has_ended = true
    } else {
      if id is some(name) {
        if by_id.has(name) { fail Invalid { line_number: number, problem: :repeated_id } }
        by_id[copy name] = records.size
      }

      records.push(Record { id, kind: line.tag.record_kind(), lines: [line] })
      open_lines = [0]
    }
  }

  if records.is_empty() { fail Invalid { line_number: 1, problem: :no_header } }
  if not has_ended { fail Invalid { line_number: number, problem: :no_trailer } }

  resolve_pointers(edit records, by_id)
  Document { records, by_id, line_ending: line_ending_at(input, input.find_in_or_end(line_breaks)) }
}

// GEDCOM allows all four endings. The result is empty at the end of the input.
fn line_ending_at(input: [u8], at: Size) -> Str {
  for ending in ["\r\n", "\n\r", "\n", "\r"] {
    if input[at..].starts_with(ending) { return ending }
  }

  ""
}

// Reads `LEVEL [@ID@] TAG [VALUE]`. Only one space follows the tag. Any others are in the value.
fn parse_line(raw: [u8], number: Size) -> ([u8]?, Line) {
  claim if succeeds { result.1.raw.ends_with(result.1.value) }

  // Whatever has an id begins a record, and so is judged by itself.
  claim if succeeds and result.0 is not none { result.1.level == 0 }

  level_end = raw.skip(0, digits)
  level = raw[..level_end].parse_size_clamped() else fail Problem.no_level
  var at = raw.skip(level_end, spaces), id: [u8]? = none
  if at == level_end and at < raw.size { fail Problem.no_level }

  if raw.get(at) == '@' {
    (name, some(rest)) = raw[at + 1..].cut('@') else fail Problem.bad_id
    if name.is_empty() { fail Problem.bad_id }
    if level > 0 { fail Problem.inner_id }
    id = name
    at = raw.skip(raw.size - rest.size, spaces)
  }

  (tag, rest) = raw[at..].cut(' ')
  if tag.is_empty() or tag.skip(0, tag_bytes) < tag.size { fail Problem.bad_tag }
  (
    id,
    Line { number, level, parent: 0, tag: Tag.parse(tag), raw, value: rest else raw[raw.size..] },
  )
}

// Returns the id in a value such as @I1@. A value that begins with @# is a calendar's name.
pub fn pointer_id(value: [u8]) -> [u8]? {
  id = try (try value.trim().strip_prefix("@")).strip_suffix("@")
  if id.is_empty() or id.has('@') or id.starts_with("#") { none } else { id }
}

fn resolve_pointers(edit records: List<Record>, by_id: Map<List<u8>, RecordId>) {
  claim records.size == (old records).size
  claim every at, record in records { record.id == (old records)[at].id }
  claim every at, record in records {
    if is_well_formed((old records)[at].lines) { is_well_formed(record.lines) }
  }

  claim every record in records {
    every line in record.lines { is_resolved(line, by_id) }
  }

  kinds = records.map(record => record.kind)
  for edit record in records {
    for edit line in record.lines { line.payload = payload_of(line, by_id, kinds) }
  }
}

fn payload_of(line: Line, by_id: Map<List<u8>, RecordId>, kinds: [Kind]) -> Payload {
  if line.tag.is_continuation() { return :text }
  expected = line.tag.points_to()
  id = pointer_id(line.value) else {
    return if expected is none or line.value.trim().is_empty() { :text } else { :broken }
  }

  target = by_id.get(id) else return :broken
  if expected is none or expected == kinds[target] { :pointer(target) } else { :broken }
}

pub fn Document.person_with_id(self, id: [u8]) -> RecordId? {
  found = try @by_id.get(id)
  if @records[found].kind == :person { found } else { none }
}

// Returns true if the line's value is this word, in any case.
pub fn Line.says(self, word: Str) -> Bool { @value.trim().equals_no_case_ascii(word) }

// A NO line is research, but the date of a NO DEAT is when someone hadn't died yet.
pub fn Line.event(self) -> Event? {
  if @tag == :no and @says("DEAT") { :general } else { @tag.event() }
}

// Returns true if the line joins a person and a family.
pub fn Line.is_family_link(self) -> Bool {
  @level == 1 and @tag.joins_family() and @payload is :pointer(_)
}

// Returns true if the line marks what it's under as not to be shared.
pub fn Line.is_private_mark(self) -> Bool {
  @tag == :resn
    and @value.lower_ascii().split(',').any(word => word.trim() is "confidential" | "privacy")
}

// The line at this position has a private mark directly under it, or under a CONC or a CONT that
// continues it.
pub spec fn is_marked(lines: [Line], at: Int) -> Bool {
  any mark in lines {
    mark.is_private_mark() and start_of_text(lines, mark.parent) == at
  }
}

pub spec fn start_of_text(lines: [Line], at: Size) -> Size {
  claim if lines.get(result) is some(start) and start.tag is :conc | :cont {
    start.parent >= result
  }

  decreases at

  line = lines.get(at) else return at
  if line.tag is :conc | :cont and line.parent < at {
    start_of_text(lines, line.parent)
  } else {
    at
  }
}

// Returns the positions of the lines that are marked as private.
pub fn Record.marked_lines(self) -> Set<Size> {
  claim every at: Size { result.has(at) == is_marked(@lines, at) }

  @starts_of(@lines.filter(line => line.is_private_mark()).map(mark => mark.parent))
}

// Returns these positions, with each CONC or CONT replaced by the line where its text begins.
pub fn Record.starts_of(self, positions: [Size]) -> Set<Size> {
  claim every start: Size {
    result.has(start) == any at in positions { start_of_text(@lines, at) == start }
  }

  if positions.is_empty() { return Set() }
  starts = @text_starts()
  Set.of(positions.map(at => starts[at]))
}

// Returns, for each line, the position of the line that it continues, or else its own.
pub fn Record.text_starts(self) -> List<Size> {
  claim result.size == @lines.size
  claim every at, start in result { start == start_of_text(@lines, at) }

  var starts = List<Size>()
  for at, line in @lines {
    starts.push(if at > 0 and line.tag.is_continuation() { starts[line.parent] } else { at })
  }

  starts
}

pub fn Record.is_marked(self) -> Bool {
  claim result == is_marked(@lines, 0)

  @marked_lines().has(0)
}

// Returns true for a note, whose text begins on that line, and for a record with a made-up tag,
// which a bare first line couldn't spell.
pub fn Record.needs_its_first_line(self) -> Bool {
  @kind == :attachment and @lines.first() is some(first) and first.tag != :obje
}

// Returns the records that this one points to.
pub fn Record.targets(self) -> List<RecordId> {
  claim every line in @lines {
    if line.payload is :pointer(target) { result.has(target) }
  }

  @lines.filter_map(line => if line.payload is :pointer(target) { target } else { none })
}

// Returns the lines that are directly under the one at this position.
pub fn Record.lines_under(self, at: Size) -> List<Line> {
  claim every line in result { @lines.has(line) and line.parent == at }

  var found = List<Line>()
  for line in @lines[at + 1..] {
    if line.level <= @lines[at].level { break }
    if line.parent == at { found.push(line) }
  }

  found
}

// Returns the value of the first level 1 line that has this tag.
pub fn Record.value_of(self, tag: Tag) -> [u8]? {
  (try @lines.first_where(line => line.level == 1 and line.tag == tag)).value
}
