// Finds people's names in text, such as an obituary's list of survivors.
import ./extract { Extract }
import ./gedcom { Record, RecordId }
import ./living { Verdict }
import ./words { Charset, Word }

// `at` is the position in its record of the line where the text begins.
pub data Mention { at: Size, person: RecordId }

// Each record that has any mentions, with those in line order.
pub type Mentions = Map<RecordId, List<Mention>>

// Finds the text in an extract that seems to name someone who's withheld or left out.
pub fn find_all(
  records: [Record],
  verdicts: [Verdict],
  left_out: Set<RecordId>,
  extract: Extract,
) -> Mentions {
  charset = Charset.of(records)

  // These are kept apart, so that a namesake in one can't hide someone in the other.
  var withheld_names = Names.new(charset), left_out_names = Names.new(charset)
  for id, record in records {
    if record.kind == :person and verdicts[id].is_withheld() {
      withheld_names.add(id, record)
    } else if left_out.has(id) {
      left_out_names.add(id, record)
    }
  }

  var mentions = Mentions()
  for id, sent in extract {
    found = withheld_names.find_in(records[id], sent) + left_out_names.find_in(records[id], sent)
    if not found.is_empty() { mentions[id] = found.sorted_by(mention => mention.at) }
  }

  mentions
}

// The first and last words of a name.
type Ends = (Word, Word)

// `reach` is how many words after the first the last one may come.
data Name { ends: Ends, reach: Size }

data Bearer { person: RecordId, reach: Size }

// `reaches` has the longest reach from each first word.
type Names { charset: Charset, bearers: Map<Ends, Bearer>, reaches: Map<Word, Size> }

fn Names.new(charset: Charset) -> Names { Names { charset, bearers: Map(), reaches: Map() } }

fn Names.add(edit self, id: RecordId, person: Record) {
  for name in names_of(person, @charset) {
    bearer = Bearer { person: id, reach: name.reach }
    edit known = @bearers.get_or_insert(name.ends, bearer)
    if known.reach < name.reach { known = bearer }
    edit reach = @reaches.get_or_insert(name.ends.0, 0)
    reach = max(reach, name.reach)
  }
}

// Looks in the lines that are sent. A person's own name doesn't count in the lines that give it,
// even if a namesake is living.
fn Names.find_in(self, record: Record, sent: [Bool]) -> List<Mention> {
  if @bearers.is_empty() { return [] }
  texts = whole_texts(record, sent)

  // Most records name nobody, so there's nothing in them to excuse.
  if texts.all(text => text.is_empty() or @people_in_text(text).is_empty()) { return [] }

  gives_name = name_lines(record)
  own = OwnName.of(record, texts, gives_name, @charset)
  var mentions = List<Mention>()
  for at, text in texts {
    people = if not gives_name[at] {
      @people_in_text(text)
    } else if record.lines[at].level > 1 {
      @people_in(@charset.words_in(text), found => own.has_ends(found) or own.has_all(found))
    } else {
      // Part of her own name is still a mention in "Mary Ann /Lee/ mother of Ann Lee".
      (_, rest) = split_name(text, @charset)
      if own.has_all(rest) { continue }
      @people_in(rest, found => own.has_ends(found))
    }

    for person in people { mentions.push(Mention { at, person }) }
  }

  mentions
}

fn Names.people_in_text(self, text: [u8]) -> Set<RecordId> {
  @people_in(@charset.words_in(text), _ => false)
}

// `is_ignored` is given the words of each name that's found.
fn Names.people_in(self, words: [Word], is_ignored: fn([Word]) -> Bool) -> Set<RecordId> {
  var people = Set<RecordId>()
  for at, first in words {
    reach = @reaches.get(first) else continue
    for between, last in words[at + 1..].first_items(reach) {
      bearer = @bearers.get((first, last)) else continue
      if between < bearer.reach and not is_ignored(words[at..at + between + 2]) {
        people.add(bearer.person)
      }
    }
  }

  people
}

// The ends of each of a person's names, and the words of all their given names and surnames.
type OwnName { ends: Set<Ends>, words: Set<Word> }

fn OwnName.of(record: Record, texts: [List<u8>], gives_name: [Bool], charset: Charset) -> OwnName {
  var words = Set<Word>()
  for at, line in record.lines {
    if gives_name[at] and (line.level, line.tag) is (1, :name) | (2, :givn | :surn) {
      words.extend(split_name(texts[at], charset).0)
    }
  }

  OwnName { ends: Set.of(names_of(record, charset).map(name => name.ends)), words }
}

fn OwnName.has_ends(self, name: [Word]) -> Bool { @ends.has((name[0], name[name.size - 1])) }

fn OwnName.has_all(self, words: [Word]) -> Bool { words.all(word => @words.has(word)) }

// Returns the words of the given names and the surname, and then those of any other text. The
// slash after the surname parts them, unless there's none or the surname comes first. Then the name
// runs to the end of the line, or to an "of", as in "/Lee/ father of Ann Lee".
fn split_name(text: [u8], charset: Charset) -> (List<Word>, List<Word>) {
  var name = List<Word>(), rest = text
  if text.cut('/') is (before, some(later)) and later.cut('/') is (surname, some(after)) {
    given = charset.words_in(before)
    name = given + charset.words_in(surname)
    if not given.is_empty() { return (name, charset.words_in(after)) }
    rest = after
  }

  (line, later_lines) = rest.cut('\n')
  words = charset.words_in(line)
  end = words.find_where(word => word == "of".bytes) else words.size
  (name + words[..end], words[end..] + charset.words_in(later_lines else []))
}

// Returns whether each line is a person's NAME, or is under one and in no note or citation.
fn name_lines(record: Record) -> List<Bool> {
  var gives_name = List<Bool>()
  for line in record.lines {
    gives_name.push(match line.level {
      0 => false
      1 => record.kind == :person and line.tag == :name
      else => gives_name[line.parent] and not line.tag.is_note() and line.tag != :sour
    })
  }

  gives_name
}

fn names_of(person: Record, charset: Charset) -> List<Name> {
  var names = List<Name>()
  for at, line in person.lines {
    if line.level != 1 or line.tag != :name { continue }
    names.append(names_in(line.value, charset))
    parts = person.lines_under(at)
    given = parts.filter(part => part.tag == :givn).flat_map(part => charset.words_in(part.value))
    surnames =
      parts.filter(part => part.tag == :surn).flat_map(part => charset.words_in(part.value))
    if Name.of(given, surnames) is some(name) { names.push(name) }
  }

  names
}

// Reads "Ann Marie /Lee/ Jr", or "/Wang/ Wei", which may be written in either order. If there are
// no slashes, the surname is the last word.
fn names_in(value: [u8], charset: Charset) -> List<Name> {
  (before, some(rest)) = value.cut('/') else {
    words = charset.words_in(value)
    split = min(1, words.size)
    return [Name.of(words[..split], words[split..])].filter_map(name => name)
  }

  (between, after) = rest.cut('/')
  given = charset.words_in(before)
  surnames = charset.words_in(between)
  if Name.of(given, surnames) is some(name) { return [name] }

  later = charset.words_in(after else [])
  [Name.of(surnames, later), Name.of(later, surnames)].filter_map(name => name)
}

// Allows for all of the name's words, or for one middle name or initial that isn't recorded.
fn Name.of(start: [Word], end: [Word]) -> Name? {
  Name { ends: (try start.first(), try end.last()), reach: max(2, start.size + end.size - 1) }
}

// Returns the value of each line that's sent, joined to its continuations. Other items are empty.
fn whole_texts(record: Record, sent: [Bool]) -> List<List<u8>> {
  var texts = List.filled(record.lines.size, List<u8>())
  for at, line in record.lines {
    if line.payload != :text or not sent[at] { continue }
    edit text = texts[if line.tag.is_continuation() { line.parent } else { at }]
    if line.tag == :cont { text.push('\n') }
    text.extend(line.value)
  }

  texts
}
