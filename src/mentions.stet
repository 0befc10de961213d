// Finds people's names in text, such as an obituary's list of survivors.
import ./extract { Extract }
import ./gedcom { Record, RecordId }
import ./living { Verdict }
import ./names { Ends, NameLine, OwnName }
import ./texts
import ./words { Charset, Word }

// `at` is the position in its record of the line where the text begins.
pub data Mention { at: Size, person: RecordId }

// Each record that has any mentions, with those in line order.
pub type Mentions = Map<RecordId, List<Mention>>

// Finds the text in an extract that seems to name someone who's withheld or left out.
pub fn find_all(
  records: [Record],
  verdicts: [Verdict],
  left_out: Set<RecordId>,
  extract: Extract,
) -> Mentions {
  charset = Charset.of(records)

  // These are kept apart, so that a namesake in one can't hide someone in the other.
  var withheld_names = NameIndex.new(charset), left_out_names = NameIndex.new(charset)
  for id, record in records {
    if record.kind == :person and verdicts[id].is_withheld() {
      withheld_names.add(id, record)
    } else if left_out.has(id) {
      left_out_names.add(id, record)
    }
  }

  var mentions = Mentions()
  for id, sent in extract {
    found = withheld_names.find_in(records[id], sent) + left_out_names.find_in(records[id], sent)
    if not found.is_empty() { mentions[id] = found.sorted_by(mention => mention.at) }
  }

  mentions
}

data Bearer { person: RecordId, reach: Size }

// The names to look for. `reaches` has the longest reach from each first word.
type NameIndex { charset: Charset, bearers: Map<Ends, Bearer>, reaches: Map<Word, Size> }

fn NameIndex.new(charset: Charset) -> NameIndex {
  NameIndex { charset, bearers: Map(), reaches: Map() }
}

fn NameIndex.add(edit self, id: RecordId, person: Record) {
  for name in names.names_of(person, @charset) {
    bearer = Bearer { person: id, reach: name.reach }
    edit known = @bearers.get_or_insert(name.ends, bearer)
    if known.reach < name.reach { known = bearer }
    edit reach = @reaches.get_or_insert(name.ends.0, 0)
    reach = max(reach, name.reach)
  }
}

// Looks in the lines that are sent. A person's own name doesn't count in the lines that give it,
// even if a namesake is living.
fn NameIndex.find_in(self, record: Record, sent: [Bool]) -> List<Mention> {
  if @bearers.is_empty() { return [] }
  sent_texts = texts.sent_one_level_deep(record, sent)

  // Most records name nobody, so there's nothing in them to excuse.
  if sent_texts.all(text => text.is_empty() or @people_in_text(text).is_empty()) { return [] }

  places = names.places_in(record)
  own = OwnName.of(record, sent_texts, places, @charset)
  var mentions = List<Mention>()
  for at, text in sent_texts {
    people = match places[at] {
      :name_line => @people_in_name_line(text, own)
      :under_name => @people_under_name(text, own)
      :elsewhere => @people_in_text(text)
    }

    for person in people { mentions.push(Mention { at, person }) }
  }

  mentions
}

// Only the text after the name is searched. There, part of her own name is still a mention in
// "Mary Ann /Lee/ mother of Ann Lee".
fn NameIndex.people_in_name_line(self, text: [u8], own: OwnName) -> Set<RecordId> {
  words = NameLine.of(text, @charset).other_text

  // It's just another form of her name in "Mary Ann /Lee/ (Ann Lee)".
  if own.has_all(words) { return Set() }

  // A namesake is excused, as in "Tom /Lee/ father of Tom Lee".
  @people_in(words, found => own.is_namesake(found))
}

// A line such as GIVN or _AKA may have any form of the person's own name, or any part of it.
fn NameIndex.people_under_name(self, text: [u8], own: OwnName) -> Set<RecordId> {
  @people_in(@charset.words_in(text), found => own.is_namesake(found) or own.has_all(found))
}

fn NameIndex.people_in_text(self, text: [u8]) -> Set<RecordId> {
  @people_in(@charset.words_in(text), _ => false)
}

// `is_excused` is given the words of each name that's found.
fn NameIndex.people_in(self, words: [Word], is_excused: fn([Word]) -> Bool) -> Set<RecordId> {
  var people = Set<RecordId>()
  for at, first in words {
    reach = @reaches.get(first) else continue
    for between, last in words[at + 1..].first_items(reach) {
      bearer = @bearers.get((first, last)) else continue
      if between < bearer.reach and not is_excused(words[at..at + between + 2]) {
        people.add(bearer.person)
      }
    }
  }

  people
}
