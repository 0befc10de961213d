// Lists the people in a tree, so that the user can find the id to start a branch from, or see
// who's in one.
import printf
import ./branch { Selection }
import ./gedcom { Record, RecordId }
import ./living { Verdict }
import ./tree { Tree }

// Returns the people in the selected branches, or else everyone, in the file's order.
pub fn people_in(tree: Tree, selection: Selection?) -> List<RecordId> {
  claim every id in result { id < tree.records.size and tree.records[id].kind == :person }
  claim every at in 1..result.size { result[at - 1] < result[at] }
  claim every id, record in tree.records {
    if record.kind == :person {
      result.has(id) == if selection is some(chosen) { branch.members_of(tree, chosen).has(id) }
    }
  }

  members = selection.map(chosen => branch.members_of(tree, chosen))
  var people = List<RecordId>()
  for id, record in tree.records {
    if record.kind == :person and members?.has(id) != false { people.push(id) }
  }

  people
}

// Returns a line for each person, with tabs between its columns.
pub fn list_people(tree: Tree, verdicts: [Verdict], people: [RecordId]) -> Text {
  var listing = ""
  for id in people {
    record = tree.records[id]
    columns =
      [record.id, record.value_of(:name), birth_date(record)].map(text => printable(text else []))
    listing.add("{columns.join("\t")}\t{describe(verdicts[id])}\n")
  }

  listing
}

fn describe(verdict: Verdict) -> Text {
  match verdict {
    :died => "shown: has died"
    :too_old(year) => "shown: born by {year}"
    :may_be_living => "withheld: may be living"
    :marked => "withheld: marked as private"
  }
}

fn birth_date(person: Record) -> [u8]? {
  (try person.lines.first_where(
    line => line.tag == :date and person.lines[line.parent].tag == :birt
  )).value
}

// Makes text from the file safe to show in a column on a terminal.
pub fn printable(text: [u8]) -> Text {
  printf.replace_control_chars(text.trim().utf8_lossy().replace("\t", " "))
}
