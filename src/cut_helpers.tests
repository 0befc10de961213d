// Helpers for tests that make a cut without running the command.
import ./branch { Selection }
import ./cut { Cut }
import ./gedcom { Document, RecordId }
import ./report
import ./samples { file_of, test_day }
import ./tree { Tree }

// `ids` has spaces between them.
pub fn records_named(document: Document, ids: Str) -> List<RecordId> {
  ids.words().map(id => document.by_id.get(id.bytes) else panic("the test has that record"))
}

// Cuts the descendants of the first record after the header.
pub fn cut_of(document: Document, except: Str = "", drops_mentions: Bool = false) -> Cut {
  selection = Selection { descendants: [1], left_out: Set.of(records_named(document, except)) }
  Cut.of_selection(Tree.new(document.records), selection, test_day, drops_mentions)
}

// Returns the warnings for a branch of one dead person, whose record has these lines from line 4
// on. Ann, who may be living, is outside it.
pub fn warnings_for(lines: Str, except: Str = "", drops_mentions: Bool = false) -> List<Text> {
  input = file_of("0 @P@ INDI|1 DEAT Y|{lines}|0 @A@ INDI|1 NAME Ann Marie /Lee/|1 NAME Ann Roy")
  document = gedcom.parse(input)
  report.describe(document.records, cut_of(document, except, drops_mentions))
    .filter(message => message.starts_with("line"))
}

// Cuts @P@'s descendants, and returns the lines that are taken from the input. If a record's first
// line isn't one of them, it's shown as its id in brackets.
pub fn lines_sent(records: Str, drops_mentions: Bool = false) -> Text {
  input = file_of("0 @P@ INDI|{records}")
  document = gedcom.parse(input)
  cut = cut_of(document, drops_mentions: drops_mentions)
  var lines = List<Text>()
  for id, record in document.records {
    is_sent = cut.extract.get(id) else continue
    if not is_sent[0] { lines.push("[{(record.id else []).utf8_lossy()}]") }
    for at, line in record.lines {
      if is_sent[at] { lines.push(line.raw.utf8_lossy()) }
    }
  }

  lines.join("|").trim_prefix("0 @P@ INDI|")
}
