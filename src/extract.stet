// Chooses the records and the lines that are sent.
import ./gedcom { Line, Record, RecordId, is_marked, start_of_text }
import ./privacy { Treatment }
import ./tree { Tree, is_marked_link }

// For each record that's sent, this says whether each of its lines is.
pub type Extract = Map<RecordId, List<Bool>>

// The positions of lines that have to go, though their record's treatment allows them.
pub type Unwanted = Map<RecordId, List<Size>>

pub fn all_unwanted(take first: Unwanted, second: Unwanted) -> Unwanted {
  claim has_all(result, old first) and has_all(result, second)

  for id, positions in second { first.get_or_insert(id, []).extend(positions) }
  first
}

spec fn has_all(unwanted: Unwanted, some_of: Unwanted) -> Bool {
  every id, positions in some_of {
    unwanted.get(id) is some(more) and every at in positions { more.has(at) }
  }
}

// Every pointer that's sent leads to a record that's sent.
pub spec fn has_whole_pointers(records: [Record], extract: Extract) -> Bool {
  every id, sent in extract {
    id < records.size
      and sent.size == records[id].lines.size
      and every at, line in records[id].lines {
        if sent[at] {
          line.payload != :broken and if line.payload is :pointer(target) { extract.has(target) }
        }
      }
  }
}

// A placeholder's id is in no line that's sent, apart from family links.
pub spec fn can_rename_placeholders(
  records: [Record],
  treatments: [Treatment],
  extract: Extract,
) -> Bool {
  every id, sent in extract {
    id < records.size
      and only_links_to_placeholders(records[id].lines, sent, treatments)
      and if treatments.get(id) == :placeholder { sends_only_family_links(records[id].lines, sent) }
  }
}

spec fn only_links_to_placeholders(lines: [Line], sent: [Bool], treatments: [Treatment]) -> Bool {
  sent.size == lines.size and every at, line in lines {
    if sent[at] and line.payload is :pointer(target) and treatments.get(target) == :placeholder {
      line.is_family_link()
    }
  }
}

pub spec fn sends_only_family_links(lines: [Line], sent: [Bool]) -> Bool {
  sent.size == lines.size and every at, line in lines {
    if sent[at] {
      line.level == 1
        and line.tag is :famc | :fams | :husb | :wife | :chil
        and line.payload is :pointer(_)
    }
  }
}

// Text that continues a line is left to `keeps_text_whole`.
pub spec fn sends_only_an_outline(lines: [Line], sent: [Bool]) -> Bool {
  sent.size == lines.size and every at, line in lines {
    if sent[at] and line.tag is not :conc | :cont {
      (line.level == 1 and line.tag is :titl | :auth | :publ | :abbr | :repo)
        or (line.level == 2 and line.tag == :caln)
    }
  }
}

pub spec fn heeds_marks(lines: [Line], sent: [Bool]) -> Bool {
  sent.size == lines.size and every at, is_sent in sent {
    if is_marked(lines, at) { not is_sent }
  }
}

pub spec fn hides_marked_links(records: [Record], id: RecordId, sent: [Bool]) -> Bool {
  id < records.size
    and sent.size == records[id].lines.size
    and every at, line in records[id].lines {
      if sent[at] and line.payload is :pointer(target) { not is_marked_link(records, id, target) }
    }
}

// What's under a line that's left out goes too, such as the date of a marked event. A record's
// first line doesn't count, since a bare one takes its place.
pub spec fn sends_no_orphans(lines: [Line], sent: [Bool]) -> Bool {
  sent.size == lines.size and every at, line in lines {
    if sent[at] and at > 0 and line.level > 1 { line.parent < at and sent[line.parent] }
  }
}

// Text that goes on over CONC and CONT lines is sent with all of them or with none. So is a note
// that begins with a pointer.
pub spec fn keeps_text_whole(lines: [Line], sent: [Bool]) -> Bool {
  sent.size == lines.size and every at, line in lines {
    if line.tag is :conc | :cont
        and line.payload == :text
        and line.parent < at
        and (lines[line.parent].payload == :text or lines[line.parent].tag is :note | :snote) {
      sent[at] == sent[line.parent]
    }
  }
}

// Family links aside, nothing is sent of the text that the line at `unwanted` is part of, or from
// directly under the line where that begins. If that's the first line, nothing else is either.
pub spec fn drops_text_at(lines: [Line], sent: [Bool], unwanted: Size) -> Bool {
  start = start_of_text(lines, unwanted)
  sent.size == lines.size and every at, line in lines {
    if sent[at] and not line.is_family_link() {
      start != 0 and start_of_text(lines, at) != start and (at == 0 or line.parent != start)
    }
  }
}

spec fn drops_first_line(records: [Record], id: RecordId, unwanted: Unwanted) -> Bool {
  records.get(id) is some(record)
    and unwanted.get(id) is some(positions)
    and any at in positions { start_of_text(record.lines, at) == 0 }
}

spec fn suits(treatment: Treatment, lines: [Line], sent: [Bool]) -> Bool {
  keeps_text_whole(lines, sent)
    and heeds_marks(lines, sent)
    and sends_no_orphans(lines, sent)
    and match treatment {
      :placeholder => sends_only_family_links(lines, sent)
      :outline => sends_only_an_outline(lines, sent)
      else => true
    }
}

// This record is sent with its first line, unless that's marked as private or is unwanted.
spec fn can_begin(tree: Tree, id: RecordId, treatments: [Treatment]) -> Bool {
  treatments.get(id) == :whole
    and tree.records.get(id)?.lines.first() is some(first)
    and leads_somewhere(first, treatments)
    and if first.payload is :pointer(target) {
      not is_marked_link(tree.records, id, target)
        and (treatments[target] != :placeholder or first.is_family_link())
    }
}

// Leaves out each record whose first line is unwanted, unless it's a person or a family.
pub fn without_unwanted_records(
  records: [Record],
  treatments: [Treatment],
  unwanted: Unwanted,
) -> List<Treatment> {
  require treatments.size == records.size
  claim result.size == records.size
  claim every id, record in records {
    is_left_out = record.kind is not :person | :family and drops_first_line(records, id, unwanted)
    result[id] == if is_left_out { :left_out } else { treatments[id] }
  }

  List.filled_by(records.size, id => {
    is_dropped = records[id].starts_of(unwanted.get(id) else []).has(0)
    if is_dropped and records[id].kind is not :person | :family {
      :left_out
    } else {
      treatments[id]
    }
  })
}

// Leaves out each record that needs its first line and can't keep it, since that's a pointer that
// can't be followed. It may be a pointer to another such record.
pub fn without_headless_records(tree: Tree, take treatments: List<Treatment>) -> List<Treatment> {
  claim result.size == (old treatments).size
  claim every id, record in tree.records {
    if id < result.size and result[id] != (old treatments)[id] {
      record.needs_its_first_line() and result[id] == :left_out
    }
  }

  claim every id, record in tree.records {
    if record.needs_its_first_line() and result.get(id) == :whole { can_begin(tree, id, result) }
  }

  var pending = List<RecordId>(), beginning_with = Map<RecordId, List<RecordId>>()
  for id, record in tree.records {
    invariant every _, ids in beginning_with { need_first_lines(tree.records, ids) }
    invariant every done in 0..id {
      if tree.records[done].needs_its_first_line() {
        is_watched(tree, done, treatments, pending, beginning_with)
      }
    }

    if not record.needs_its_first_line() { continue }
    first = record.lines[0]
    if not can_follow(tree, id, first, treatments) { pending.push(id) }
    if first.payload is :pointer(target) { beginning_with.get_or_insert(target, []).push(id) }
  }

  while pending.pop() is some(id) {
    invariant need_first_lines(tree.records, pending)
    invariant every at, record in tree.records {
      if at < treatments.size and treatments[at] != (old treatments)[at] {
        record.needs_its_first_line() and treatments[at] == :left_out
      }
    }

    invariant every at, record in tree.records {
      if record.needs_its_first_line() { is_watched(tree, at, treatments, pending, beginning_with) }
    }

    if treatments[id] == :left_out { continue }
    treatments[id] = :left_out
    if beginning_with.get(id) is some(ids) { pending.extend(ids) }
  }

  treatments
}

spec fn need_first_lines(records: [Record], ids: [RecordId]) -> Bool {
  every id in ids { id < records.size and records[id].needs_its_first_line() }
}

// If the record can't keep its first line it's pending, and it will be if that line's target goes.
spec fn is_watched(
  tree: Tree,
  id: RecordId,
  treatments: [Treatment],
  pending: [RecordId],
  beginning_with: Map<RecordId, List<RecordId>>,
) -> Bool {
  (treatments.get(id) != :whole or can_begin(tree, id, treatments) or pending.has(id))
    and if tree.records.get(id)?.lines.first()?.payload is some(:pointer(target)) {
      beginning_with.get(target) is some(ids) and ids.has(id)
    }
}

// Takes the branch's people and families, and then whatever their remaining lines point to.
pub fn gather(
  tree: Tree,
  treatments: [Treatment],
  members: [RecordId],
  unwanted: Unwanted,
) -> Extract {
  claim has_whole_pointers(tree.records, result)
  claim can_rename_placeholders(tree.records, treatments, result)
  claim every id in members { result.has(id) }
  claim every id, _ in result { members.has(id) or treatments[id] != :left_out }
  claim every id, sent in result { suits(treatments[id], tree.records[id].lines, sent) }
  claim every id, sent in result { hides_marked_links(tree.records, id, sent) }
  claim every id, sent in result {
    if can_begin(tree, id, treatments) {
      sent[0]
        or is_marked(tree.records[id].lines, 0)
        or drops_first_line(tree.records, id, unwanted)
    }
  }

  claim every id, sent in result {
    every at in unwanted.get(id) else [] { drops_text_at(tree.records[id].lines, sent, at) }
  }

  records = tree.records
  var extract = Extract(), pending = copy members
  while pending.pop() is some(id) {
    invariant every member in members { extract.has(member) or pending.has(member) }
    invariant every next in pending {
      members.has(next) or (next < treatments.size and treatments[next] != :left_out)
    }

    invariant every done, sent in extract {
      done < records.size
        and done < treatments.size
        and sent.size == records[done].lines.size
        and (members.has(done) or treatments[done] != :left_out)
        and suits(treatments[done], records[done].lines, sent)
        and only_links_to_placeholders(records[done].lines, sent, treatments)
        and hides_marked_links(records, done, sent)
        and if can_begin(tree, done, treatments) {
          sent[0] or is_marked(records[done].lines, 0) or drops_first_line(records, done, unwanted)
        }
    }

    invariant every done, sent in extract {
      every at in unwanted.get(done) else [] { drops_text_at(records[done].lines, sent, at) }
    }

    invariant every done, sent in extract {
      every at, line in records[done].lines {
        if sent[at] {
          line.payload != :broken
            and if line.payload is :pointer(target) { extract.has(target) or pending.has(target) }
        }
      }
    }

    if extract.has(id) { continue }
    sent = lines_to_send(tree, id, treatments, unwanted.get(id) else [])
    pending.append(targets_of(records[id].lines, sent))
    extract[id] = sent
  }

  extract
}

fn targets_of(lines: [Line], sent: [Bool]) -> List<RecordId> {
  claim every at, line in lines {
    if sent[at] and line.payload is :pointer(target) { result.has(target) }
  }

  claim every target in result {
    any at, line in lines { sent[at] and line.payload == :pointer(target) }
  }

  var targets = List<RecordId>()
  for at, line in lines {
    if sent[at] and line.payload is :pointer(target) { targets.push(target) }
  }

  targets
}

fn lines_to_send(
  tree: Tree,
  id: RecordId,
  treatments: [Treatment],
  unwanted: [Size],
) -> List<Bool> {
  claim id < tree.records.size and id < treatments.size
  claim keeps_text_whole(tree.records[id].lines, result)
  claim sends_no_orphans(tree.records[id].lines, result)
  claim suits(treatments[id], tree.records[id].lines, result)
  claim every at, line in tree.records[id].lines {
    if result[at] { leads_somewhere(line, treatments) }
  }

  claim only_links_to_placeholders(tree.records[id].lines, result, treatments)
  claim hides_marked_links(tree.records, id, result)
  claim if can_begin(tree, id, treatments) {
    result[0]
      or is_marked(tree.records[id].lines, 0)
      or any at in unwanted { start_of_text(tree.records[id].lines, at) == 0 }
  }

  claim every at in unwanted { drops_text_at(tree.records[id].lines, result, at) }

  record = tree.records[id]
  treatment = treatments[id]
  marked = record.marked_lines()
  dropped = record.starts_of(unwanted)

  var sent = List<Bool>()
  for at, line in record.lines {
    invariant every done in 0..at {
      if sent[done] {
        not marked.has(done)
          and (record.lines[done].tag is :conc | :cont or treatment.allows(record.lines[done]))
      }
    }

    invariant if at > 0 and can_begin(tree, id, treatments) {
      sent[0] or marked.has(0) or dropped.has(0)
    }

    invariant every done in 0..at {
      if sent[done] and not record.lines[done].is_family_link() {
        not dropped.has(0)
          and not dropped.has(start_of_text(record.lines, done))
          and (done == 0 or not dropped.has(record.lines[done].parent))
      }
    }

    // What's under a link to a placeholder, such as an adoption, is about the placeholder too.
    is_in_view = at == 0
      or (line.level == 1 and not line.tag.is_continuation())
      or (sent[line.parent] and not leads_to_placeholder(record.lines[line.parent], treatments))
    continues_text = line.tag.is_continuation() and record.lines[line.parent].payload == :text
    is_allowed = (at > 0 and continues_text) or (not marked.has(at) and treatment.allows(line))

    // The branch wouldn't be whole without its family links, so only what's under them is dropped.
    is_dropped = not line.is_family_link()
      and (dropped.has(0) or dropped.has(at) or (at > 0 and dropped.has(line.parent)))
    sent.push(
      is_in_view and is_allowed and not is_dropped and can_follow(tree, id, line, treatments)
    )
  }

  sent
}

spec fn leads_somewhere(line: Line, treatments: [Treatment]) -> Bool {
  line.payload != :broken
    and if line.payload is :pointer(target) {
      target < treatments.size and treatments[target] != :left_out
    }
}

// Only a family link may lead to a placeholder. Any other pointer would say something about them,
// such as that they were a witness. No pointer at all may cross a marked link.
fn can_follow(tree: Tree, from: RecordId, line: Line, treatments: [Treatment]) -> Bool {
  match line.payload {
    :text => true
    :broken => false
    :pointer(target) if tree.has_marked_link(from, target) => false
    :pointer(target) => match treatments[target] {
      :left_out => false
      :placeholder => line.is_family_link()
      else => true
    }
  }
}

fn leads_to_placeholder(line: Line, treatments: [Treatment]) -> Bool {
  line.payload is :pointer(target) and treatments[target] == :placeholder
}
