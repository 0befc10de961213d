// Lists the people in a tree, so that the user can find the id to start a branch from.
import printf
import ./gedcom { Document, Record }

// Returns a line for each person, with tabs between its columns.
pub fn list_people(document: Document) -> Text {
  var listing = ""
  for record in document.records {
    if record.kind != :person { continue }
    listing.add("{printable(record.id else [])}\t{name_of(record)}\n")
  }

  listing
}

fn name_of(person: Record) -> Text { printable(person.value_of(:name) else []) }

// Makes text from the file safe to show in a column on a terminal.
pub fn printable(text: [u8]) -> Text {
  printf.replace_control_chars(text.trim().utf8_lossy().replace("\t", " "))
}
