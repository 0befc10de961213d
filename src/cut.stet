// Puts the steps of cutting a branch together.
import ./dates { Day }
import ./extract { Extract, has_whole_pointers, keeps_text_whole, sends_only_family_links }
import ./gedcom { RecordId }
import ./living { Verdict }
import ./privacy { Treatment }
import ./tree { Tree }

pub data Cut { verdicts: List<Verdict>, treatments: List<Treatment>, extract: Extract }

// Everyone is judged on the whole tree, since a relative outside the branch may have a date.
pub fn Cut.new(tree: Tree, members: Set<RecordId>, today: Day) -> Cut {
  claim has_whole_pointers(tree.records, result.extract)
  claim every id, sent in result.extract { keeps_text_whole(tree.records[id].lines, sent) }

  // All of the branch is sent, and nobody else.
  claim every id, record in tree.records {
    if record.kind is :person | :family { result.extract.has(id) == members.has(id) }
  }

  // Someone who may be living keeps only family links, and so do their marriages.
  claim result.verdicts == living.judge_all(tree, today)
  claim every id, sent in result.extract {
    record = tree.records[id]
    if (record.kind == :person and result.verdicts[id] == :may_be_living)
        or (record.kind == :family
          and tree.links[id].partners.any(
            person => result.verdicts.get(person) == :may_be_living
          )) {
      sends_only_family_links(record.lines, sent)
    }
  }

  verdicts = living.judge_all(tree, today)
  treatments = privacy.treatments(tree, members, verdicts)
  Cut { verdicts, treatments, extract: extract.gather(tree.records, treatments, members.keys()) }
}
