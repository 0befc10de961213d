// Chooses the records and the lines that are sent.
import ./gedcom { Line, Record, RecordId }
import ./privacy { Treatment }

// For each record that's sent, this says whether each of its lines is.
pub type Extract = Map<RecordId, List<Bool>>

// Takes the branch's people and families, and then whatever their remaining lines point to.
pub fn gather(records: [Record], treatments: [Treatment], members: [RecordId]) -> Extract {
  var extract = Extract(), pending = copy members
  while pending.pop() is some(id) {
    if extract.has(id) { continue }
    sent = lines_to_send(records[id], treatments[id], treatments)
    for at, line in records[id].lines {
      if sent[at] and line.payload is :pointer(target) { pending.push(target) }
    }

    extract[id] = sent
  }

  extract
}

fn lines_to_send(record: Record, treatment: Treatment, treatments: [Treatment]) -> List<Bool> {
  if treatment == :placeholder {
    return record.lines.map(line => line.is_family_link() and can_follow(line, treatments))
  }

  restricted = Set.of(record.lines.filter(line => line.is_restriction()).map(line => line.parent))
  var sent: List<Bool> = [true]
  for at in 1..record.lines.size {
    line = record.lines[at]

    // What's under a link to a placeholder, such as an adoption, is about the placeholder too.
    is_in_view =
      sent[line.parent] and not leads_to_placeholder(record.lines[line.parent], treatments)
    is_allowed = line.tag.is_continuation()
      or (not restricted.has(at) and (line.level > 1 or treatment.allows(line.tag)))
    sent.push(is_in_view and is_allowed and can_follow(line, treatments))
  }

  sent
}

// Only a family link may lead to a placeholder. Any other pointer would say something about them,
// such as that they were a witness.
fn can_follow(line: Line, treatments: [Treatment]) -> Bool {
  match line.payload {
    :text => true
    :broken => false
    :pointer(target) => match treatments[target] {
      :left_out => false
      :placeholder => line.is_family_link()
      else => true
    }
  }
}

fn leads_to_placeholder(line: Line, treatments: [Treatment]) -> Bool {
  line.payload is :pointer(target) and treatments[target] == :placeholder
}
