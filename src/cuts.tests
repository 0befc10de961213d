// Helpers for tests that make a cut without running the command.
import ./branch { Selection }
import ./cut { Cut }
import ./gedcom { Document, RecordId }
import ./samples { test_day }
import ./tree { Tree }

// `ids` has spaces between them.
pub fn records_named(document: Document, ids: Str) -> List<RecordId> {
  ids.words().map(id => document.by_id.get(id.bytes) else panic("the test has that record"))
}

// Cuts the descendants of the first record after the header.
pub fn cut_of(document: Document, except: Str = "", drops_mentions: Bool = false) -> Cut {
  selection = Selection { descendants: [1], left_out: Set.of(records_named(document, except)) }
  Cut.of_selection(Tree.new(document.records), selection, test_day, drops_mentions)
}
