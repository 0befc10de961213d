// Chooses the id that each record has in the output.
import ./gedcom { Document, RecordId }
import ./privacy { Treatment }

// None of these has @ signs.
pub type Ids { pub readonly submitter: List<u8>, pub readonly by_record: Map<RecordId, List<u8>> }
  // No id is used twice.
  claim every _, name in @by_record { name != @submitter }
  claim every a, first in @by_record {
    every b, second in @by_record { a == b or first != second }
  }

// Gives an id to each record that's `sent`. New ones are handed out in that order.
pub fn Ids.new(document: Document, treatments: [Treatment], sent: [RecordId]) -> Ids {
  claim every id in sent { result.by_record.has(id) }
  claim every id, name in result.by_record { is_fitting(name, document, treatments, id) }

  var new_ids = NewIds {}, by_record = Map<RecordId, List<u8>>()
  submitter = new_ids.next(document)
  for id in sent {
    invariant new_ids.has_given(submitter, document)
    invariant every done, name in by_record {
      is_fitting(name, document, treatments, done)
        and name != submitter
        and (document.by_id.get(name) == done or new_ids.has_given(name, document))
    }

    invariant every a, first in by_record {
      every b, second in by_record { a == b or first != second }
    }

    by_record[id] = match document.records[id].id {
      some(name) if treatments[id] != :placeholder or is_anonymous(name) => copy name
      else => new_ids.next(document)
    }
  }

  Ids { submitter, by_record }
}

// A placeholder's id is one character and then digits. Any other record keeps its own.
pub spec fn is_fitting(
  name: [u8],
  document: Document,
  treatments: [Treatment],
  id: RecordId,
) -> Bool {
  if treatments.get(id) == :placeholder {
    every at in 1..name.size { name[at] is '0'..='9' }
  } else {
    id < document.records.size and if document.records[id].id is some(own) { name == own }
  }
}

// An id such as I42 gives nothing away, but one such as AnnLee1990 would.
fn is_anonymous(id: [u8]) -> Bool { id[1..].all(byte => byte.is_digit()) }

// Hands out X1, X2 and so on, skipping any that the input has.
type NewIds { last: Size = 0 }

spec fn NewIds.has_given(self, name: [u8], document: Document) -> Bool {
  not document.by_id.has(name) and name.size > 0 and parsed_int(name[1..]) is some(n) and n <= @last
}

fn NewIds.next(edit self, document: Document) -> List<u8> {
  claim @last > old @last and not document.by_id.has(result)
  claim result.size > 0 and parsed_int(result[1..]) == @last
  claim every at in 1..result.size { result[at] is '0'..='9' }

  loop {
    @last += 1
    id = "X{@last}"
    if not document.by_id.has(id.bytes) { return id.into_bytes() }
  }
}
