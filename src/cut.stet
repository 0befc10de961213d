// Puts the steps of cutting a branch together.
import ./branch { Selection }
import ./dates { Day }
import ./dropping { identifies }
import ./extract {
  Extract, drops_text_at, has_whole_pointers, heeds_marks, hides_marked_links, keeps_text_whole,
  sends_no_orphans, sends_only_an_outline, sends_only_family_links,
}
import ./gedcom { RecordId, is_marked, start_of_text }
import ./listing
import ./living { Verdict }
import ./mentions { Mentions }
import ./pictures { has_picture }
import ./plan { Pass, Plan }
import ./privacy { Treatment, must_be_withheld }
import ./sharing { Shared }
import ./tree { Tree }

// `warnings_cover` has the records that may get warnings. It and `mentions` are from before any
// text is dropped, so that the warnings are the same either way.
pub data Cut {
  verdicts: List<Verdict>,
  treatments: List<Treatment>,
  extract: Extract,
  warnings_cover: List<RecordId>,
  mentions: Mentions,
  drops_mentions: Bool,
}

pub fn Cut.of_selection(
  tree: Tree,
  selection: Selection,
  today: Day,
  drops_mentions: Bool = false,
) -> Cut {
  claim identical(
    result,
    Cut.new(tree, branch.members_of(tree, selection), today, selection.left_out, drops_mentions),
  )

  // Someone who's left out has no record, and no line that's sent points to them.
  claim every person in selection.left_out {
    if tree.records.get(person)?.kind == :person {
      not result.extract.has(person) and every id, sent in result.extract {
        every at, line in tree.records[id].lines {
          if sent[at] { line.payload != :pointer(person) }
        }
      }
    }
  }

  // The people who are listed for this selection are exactly those who are sent.
  claim if listing.people_in(tree, selection) returns listed {
    every id: RecordId {
      listed.has(id) == (result.extract.has(id) and tree.records[id].kind == :person)
    }
  }

  Cut.new(tree, branch.members_of(tree, selection), today, selection.left_out, drops_mentions)
}

// Dropping mentions changes neither who's withheld nor what gets a warning.
pub proof fn warnings_are_the_same(tree: Tree, selection: Selection, today: Day) {
  claim if Cut.of_selection(tree, selection, today, false) returns kept
      and Cut.of_selection(tree, selection, today, true) returns dropped {
    dropped.verdicts == kept.verdicts
      and dropped.warnings_cover == kept.warnings_cover
      and identical(dropped.mentions, kept.mentions)
  }
}

// Everyone is judged on the whole tree, since a relative outside the branch may have a date.
// `left_out` only says whose names to look for, besides those of the withheld.
pub fn Cut.new(
  tree: Tree,
  members: Set<RecordId>,
  today: Day,
  left_out: Set<RecordId> = Set(),
  drops_mentions: Bool = false,
) -> Cut {
  claim has_whole_pointers(tree.records, result.extract)
  claim extract.can_rename_placeholders(tree.records, result.treatments, result.extract)
  claim every id, sent in result.extract { keeps_text_whole(tree.records[id].lines, sent) }
  claim every id, sent in result.extract { sends_no_orphans(tree.records[id].lines, sent) }

  // A note that's sent has its first line, and so all of its text. So does a record with a made-up
  // tag, which a bare first line couldn't spell.
  claim every id, sent in result.extract {
    record = tree.records[id]
    if record.kind == :attachment and not members.has(id) and record.lines.first() is some(first) {
      sent[0] or first.tag == :obje
    }
  }

  // All of the branch is sent, and nobody else.
  claim every id, record in tree.records {
    if record.kind is :person | :family { result.extract.has(id) == members.has(id) }
  }

  // Someone who may be living or is marked as private keeps only family links, and so do their
  // marriages.
  claim result.verdicts == living.judge_all(tree, today)
  claim every id, sent in result.extract {
    if tree.records[id].kind is :person | :family and must_be_withheld(tree, result.verdicts, id) {
      sends_only_family_links(tree.records[id].lines, sent)
    }
  }

  // The same, from the lines of their own record and without any verdict.
  claim every id, sent in result.extract {
    record = tree.records[id]
    if record.kind == :person
        and (is_marked(record.lines, 0) or living.looks_alive(record, today)) {
      sends_only_family_links(record.lines, sent)
    }
  }

  // Whatever else is marked as private isn't sent at all.
  claim every id, sent in result.extract {
    record = tree.records[id]
    heeds_marks(record.lines, sent) and (members.has(id) or not is_marked(record.lines, 0))
  }

  // Nor is a note or a picture that a withheld record points to, or the text of such a source.
  claim every id, record in tree.records {
    every line in record.lines {
      if must_be_withheld(tree, result.verdicts, id)
          and line.payload is :pointer(target)
          and result.extract.get(target) is some(sent)
          and not members.has(target) {
        tree.records[target].kind != :attachment
          and if tree.records[target].kind == :source {
            sends_only_an_outline(tree.records[target].lines, sent)
          }
      }
    }
  }

  // No picture that a withheld person or family has is sent, from any record.
  claim every owner, record in tree.records {
    if record.kind is :person | :family and must_be_withheld(tree, result.verdicts, owner) {
      every id, sent in result.extract {
        every file in pictures.files_in(tree.records[id]) {
          if has_picture(tree.records, owner, file.text) {
            drops_text_at(tree.records[id].lines, sent, file.picture)
          }
        }
      }
    }
  }

  // No line at any level joins a person and a family if either marks their link as private.
  claim every id, sent in result.extract { hides_marked_links(tree.records, id, sent) }

  // Text that gets a warning is dropped, if that's asked for and the warning says so.
  claim result.drops_mentions == drops_mentions
  claim every id, found in result.mentions {
    if drops_mentions and result.extract.get(id) is some(sent) {
      every mention in found { drops_text_at(tree.records[id].lines, sent, mention.at) }
    }
  }

  // If that text says which repository or picture this is, all the rest of it goes too.
  claim every id, found in result.mentions {
    if drops_mentions and result.extract.get(id) is some(sent) {
      lines = tree.records[id].lines
      every mention in found {
        every whole: Size {
          if identifies(lines, start_of_text(lines, mention.at), whole) {
            drops_text_at(lines, sent, whole) and (whole > 0 or members.has(id))
          }
        }
      }
    }
  }

  verdicts = living.judge_all(tree, today)
  withheld = privacy.withheld_records(tree, verdicts)
  shared = Shared.new(tree.records, withheld)
  plan = Plan.new(
    tree.records,
    privacy.treatments(tree, members, withheld, shared),
    shared.picture_lines(tree.records),
  )

  // Only text that would be sent gets a warning, so it takes a draft to find the mentions.
  draft = plan.carry_out(tree, members)
  warnings_cover = plan.records_reached(tree, members, draft)
  found = mentions.find_all(tree.records, verdicts, left_out, draft.extract)

  Pass { treatments, extract: chosen } = if drops_mentions {
    pass_without_mentions(plan, tree, members, found)
  } else {
    draft
  }

  Cut { verdicts, treatments, extract: chosen, warnings_cover, mentions: found, drops_mentions }
}

// A dropped line may have been the only way to a record, so dropping takes a second pass.
inline fn pass_without_mentions(
  take plan: Plan,
  tree: Tree,
  members: Set<RecordId>,
  found: Mentions,
) -> Pass {
  // What the plan already held back stays that way.
  claim every id, sent in result.extract {
    every at in (old plan).unwanted.get(id) else [] {
      drops_text_at(tree.records[id].lines, sent, at)
    }
  }

  new_plan = plan.without_lines(tree.records, dropping.lines_to_drop(tree.records, found))
  prove every id, in_record in found {
    new_plan.unwanted.get(id) is some(positions)
      and dropping.covers(positions, tree.records[id].lines, in_record)
  }

  pass = new_plan.carry_out(tree, members)
  prove every id, sent in pass.extract {
    every at in new_plan.unwanted.get(id) else [] {
      drops_text_at(tree.records[id].lines, sent, at)
        and (at > 0 or members.has(id) or tree.records[id].kind is :person | :family)
    }
  }

  pass
}
