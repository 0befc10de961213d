// Finds withheld people's names in text, such as an obituary's list of survivors.
import ./gedcom { Record, RecordId }

// A first given name and a last surname, in lower case.
type Name = (List<u8>, List<u8>)

pub type Names { people: Map<Name, RecordId> }

pub fn Names.new() -> Names { Names { people: Map() } }

pub fn Names.add(edit self, id: RecordId, person: Record) {
  for name in names_of(person) { _ = @people.get_or_insert(name, id) }
}

// `line_number` is where the text begins.
pub data Mention { line_number: Size, person: RecordId }

// Looks in the lines that are sent. A person's own name doesn't count, even if a namesake is
// living.
pub fn Names.find_in(self, record: Record, sent: [Bool]) -> List<Mention> {
  own_names = Set.of(names_of(record))
  var mentions = List<Mention>()
  for at, text in whole_texts(record) {
    if not sent[at] { continue }
    named = possible_names(text).filter(name => not own_names.has(name))
    for person in Set.of(named.filter_map(name => @people.get(name))) {
      mentions.push(Mention { line_number: record.lines[at].number, person })
    }
  }

  mentions
}

// Reads names such as "Ann Marie /Lee/ Jr". If there are no slashes, the surname is the last word.
fn names_of(person: Record) -> List<Name> {
  person.lines.filter_map(line => {
    if line.level != 1 or line.tag != :name { return none }
    (before, rest) = line.value.cut('/')
    given = words_in(before)
    surnames = if rest is some(after) {
      words_in(after.cut('/').0)
    } else {
      copy given[min(1, given.size)..]
    }

    (try given.first(), try surnames.last())
  })
}

// Returns each line's value, joined to its continuations. Their own items are empty.
fn whole_texts(record: Record) -> List<List<u8>> {
  var texts = List.filled(record.lines.size, List<u8>())
  for at, line in record.lines {
    if line.payload != :text { continue }
    edit text = texts[if line.tag.is_continuation() { line.parent } else { at }]
    if line.tag == :cont { text.push('\n') }
    text.extend(line.value)
  }

  texts
}

// Allows for one middle name or initial.
fn possible_names(text: [u8]) -> List<Name> {
  words = words_in(text)
  var names = List<Name>()
  for at, word in words {
    for later in words[at + 1..].first_items(2) { names.push((word, later)) }
  }

  names
}

// Any byte outside ASCII counts as a letter, apart from UTF-8's dashes and curly quotes.
fn words_in(text: [u8]) -> List<List<u8>> {
  var plain = text.lower_ascii()
  if not plain.is_ascii() {
    for mark in ["‘", "’", "“", "”", "–", "—"] { plain = plain.replace(mark, " ") }
  }

  plain
    .split_where(byte => byte < 0x80 and not byte.is_letter())
    .filter(word => not word.is_empty())
    .map(word => copy word)
}
