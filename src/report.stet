// What the user is told about a cut, so that they can check it before they send it.
import ./cut { Cut }
import ./gedcom { Record }
import ./listing { printable }
import ./tags { Kind }

// Returns any warnings, and then a summary.
pub fn describe(records: [Record], cut: Cut) -> List<Text> {
  outcome = if cut.drops_mentions { "was dropped, since it seems" } else { "was kept, but seems" }
  var messages = List<Text>()
  for id in cut.warnings_cover.sorted() {
    messages.append(broken_pointers(records[id]))
    found = cut.mentions.get(id) else continue
    for mention in found {
      number = records[id].lines[mention.at].number
      name = name_or_id(records[mention.person])
      status = if cut.verdicts[mention.person].is_withheld() { "withheld" } else { "left out" }
      messages.push("line {number}: this text {outcome} to name {name}, who is {status}")
    }
  }

  messages + [summary(records, cut)]
}

fn name_or_id(person: Record) -> Text {
  name = printable(person.value_of(:name) else [])
  if name.is_empty() { printable(person.id else []) } else { name }
}

// GEDCOM 7 writes @VOID@ for a pointer that's meant to lead nowhere.
fn broken_pointers(record: Record) -> List<Text> {
  record.lines
    .filter(line => line.payload == :broken and not line.says("@VOID@"))
    .map(line => "line {line.number}: left out a broken pointer, {printable(line.raw)}")
}

fn summary(records: [Record], cut: Cut) -> Text {
  people = count_sent(records, cut, :person).with_noun("person", "people")
  blank =
    cut.extract.count((id, _) => records[id].kind == :person and cut.treatments[id] == :placeholder)
  families = count_sent(records, cut, :family).with_noun("family", "families")
  sources = count_sent(records, cut, :source).with_noun("source", "sources")
  "wrote {people} ({blank.with_commas()} withheld), {families} and {sources}"
}

fn count_sent(records: [Record], cut: Cut, kind: Kind) -> Int {
  cut.extract.count((id, _) => records[id].kind == kind)
}
