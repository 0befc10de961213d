// Reads a person's NAME lines, for what to look for in text and for what's only their own name.
import ./gedcom { Record }
import ./words { Charset, Word }

// The first and last words of a name.
pub type Ends = (Word, Word)

// `reach` is how many words after the first the last one may come.
pub data Name { ends: Ends, reach: Size }

// Allows for all of the name's words, or for one middle name or initial that isn't recorded.
fn Name.of(start: [Word], end: [Word]) -> Name? {
  Name { ends: (try start.first(), try end.last()), reach: max(2, start.size + end.size - 1) }
}

// A NAME that's cut at its slashes, as in "Ann Marie /Lee/ Jr". `given` is empty if the surname
// comes first, and `after` is none if there's no second slash.
data Parts { given: List<Word>, surname: List<Word>, after: [u8]? }

// Returns none if there's no slash.
fn Parts.of(text: [u8], charset: Charset) -> Parts? {
  (before, rest) = text.cut('/')
  (between, after) = (try rest).cut('/')
  Parts { given: charset.words_in(before), surname: charset.words_in(between), after }
}

// Returns the names that text may call this person by.
pub fn names_of(person: Record, charset: Charset) -> List<Name> {
  var names = List<Name>()
  for at, line in person.lines {
    if line.level != 1 or line.tag != :name { continue }
    names.append(names_in(line.value, charset))
    parts = person.lines_under(at)
    given = parts.filter(part => part.tag == :givn).flat_map(part => charset.words_in(part.value))
    surnames =
      parts.filter(part => part.tag == :surn).flat_map(part => charset.words_in(part.value))
    if Name.of(given, surnames) is some(name) { names.push(name) }
  }

  names
}

// Reads "Ann Marie /Lee/ Jr", or "/Wang/ Wei", which may be written in either order. If there are
// no slashes, the surname is the last word.
fn names_in(value: [u8], charset: Charset) -> List<Name> {
  parts = Parts.of(value, charset) else {
    words = charset.words_in(value)
    split = min(1, words.size)
    return [Name.of(words[..split], words[split..])].filter_map(name => name)
  }

  if Name.of(parts.given, parts.surname) is some(name) { return [name] }

  later = charset.words_in(parts.after else [])
  [Name.of(parts.surname, later), Name.of(later, parts.surname)].filter_map(name => name)
}

// The words of a NAME line: its given names and surname, and then any other text.
pub data NameLine { name: List<Word>, other_text: List<Word> }

// The slash after the surname ends the name, unless there's none or the surname comes first.
pub fn NameLine.of(text: [u8], charset: Charset) -> NameLine {
  some(Parts { given, surname, after: some(after) }) =
    Parts.of(text, charset) else return NameLine.continuing([], text, charset)

  if given.is_empty() { return NameLine.continuing(surname, after, charset) }
  NameLine { name: given + surname, other_text: charset.words_in(after) }
}

// With no slash to end it, a name runs to the end of the line, or to an "of", as in
// "/Lee/ father of Ann Lee".
fn NameLine.continuing(start: [Word], rest: [u8], charset: Charset) -> NameLine {
  (line, later_lines) = rest.cut('\n')
  words = charset.words_in(line)
  end = words.find_where(word => word == "of".bytes) else words.size
  NameLine {
    name: start + words[..end],
    other_text: words[end..] + charset.words_in(later_lines else []),
  }
}

// Whether a line is a person's NAME, or is under one and in no note or citation.
pub type Place = name_line | under_name | elsewhere

// Returns an item for each line.
pub fn places_in(record: Record) -> List<Place> {
  var places = List<Place>()
  for line in record.lines {
    places.push(match (line.level, line.tag) {
      (1, :name) if record.kind == :person => :name_line
      (0 | 1, _) => :elsewhere
      _ if line.tag.is_note() or line.tag == :sour => :elsewhere
      else => if places[line.parent] == :elsewhere { :elsewhere } else { :under_name }
    })
  }

  places
}

// The ends of each of a person's names, and the words of all their given names and surnames.
pub type OwnName { ends: Set<Ends>, words: Set<Word> }

// `texts` and `places` have an item for each line.
pub fn OwnName.of(record: Record, texts: [List<u8>], places: [Place], charset: Charset) -> OwnName {
  var words = Set<Word>()
  for at, line in record.lines {
    if places[at] != :elsewhere and (line.level, line.tag) is (1, :name) | (2, :givn | :surn) {
      words.extend(NameLine.of(texts[at], charset).name)
    }
  }

  OwnName { ends: Set.of(names_of(record, charset).map(name => name.ends)), words }
}

// Returns true if this name begins and ends as one of the person's own does.
pub fn OwnName.is_namesake(self, name: [Word]) -> Bool { @ends.has((name[0], name[name.size - 1])) }

pub fn OwnName.has_all(self, words: [Word]) -> Bool { words.all(word => @words.has(word)) }
