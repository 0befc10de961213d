import server/scenarios { CommandResult, run_command }
import ./branch_model { BranchModel, Request }
import ./cut_helpers { records_named }
import ./gedcom
import ./main { expect_cut, with_tree }
import ./samples { dead_tom, file_of, output_of, text_of }
import ./tree { Tree }

type Way = ancestors | descendants | relatives

// Returns the ids in the branch, in the file's order. All ids have spaces between them.
fn ids_in(
  records: Str,
  starts: Str,
  way: Way,
  generations: Size? = none,
  except: Str = "",
) -> Text {
  input = file_of(records)
  document = gedcom.parse(input)
  people = records_named(document, starts)
  left_out = Set.of(records_named(document, except))
  selection = match way {
    :ancestors => Selection { ancestors: people, left_out, generations }
    :descendants => Selection { descendants: people, left_out, generations }
    :relatives => Selection { relatives: people, left_out, generations }
  }

  members = members_of(Tree.new(document.records), selection)
  members.keys().sorted().map(id => (document.records[id].id else []).utf8_lossy()).join(" ")
}

const family = """
  0 @gran@ INDI|0 @dad@ INDI|0 @aunt@ INDI|0 @mum@ INDI|0 @ex@ INDI|0 @me@ INDI|0 @half@ INDI
  0 @F1@ FAM|1 WIFE @gran@|1 CHIL @dad@|1 CHIL @aunt@
  0 @F2@ FAM|1 HUSB @dad@|1 WIFE @mum@|1 CHIL @me@
  0 @F3@ FAM|1 HUSB @ex@|1 WIFE @mum@|1 CHIL @half@
  """

test "ancestors come without their other children or partners" {
  expect ids_in(family, "me", :ancestors) == "gran dad mum me F1 F2"
}

test "descendants come with their partners, but not those partners' other families" {
  expect ids_in(family, "gran", :descendants) == "gran dad aunt mum me F1 F2"
}

test "a branch can stop after some generations" {
  expect ids_in(family, "me", :ancestors, 0) == "me"
  expect ids_in(family, "me", :ancestors, 1) == "dad mum me F2"
  expect ids_in(family, "gran", :descendants, 1) == "gran dad aunt F1"
}

test "generations are counted from each start, even if another leads to it" {
  expect ids_in(family, each("me dad", "dad me"), :ancestors, 1) == "gran dad mum me F1 F2"
  expect ids_in(family, each("gran dad", "dad gran"), :descendants, 1)
    == "gran dad aunt mum me F1 F2"
}

test "someone who's first met as a partner is still followed as a descendant" {
  records = """
    0 @a@ INDI|0 @b@ INDI|0 @c@ INDI|0 @d@ INDI|0 @e@ INDI
    0 @F1@ FAM|1 HUSB @a@|1 CHIL @b@|1 CHIL @c@
    0 @F2@ FAM|1 HUSB @b@|1 WIFE @d@
    0 @F3@ FAM|1 HUSB @c@|1 CHIL @d@
    0 @F4@ FAM|1 WIFE @d@|1 CHIL @e@
    """
  expect ids_in(records, "a", :descendants) == "a b c d e F1 F2 F3 F4"
}

test "relatives include aunts and half-siblings, but not a mere partner's parents" {
  expect ids_in(family, "me", :relatives) == "gran dad aunt mum ex me half F1 F2 F3"
  expect ids_in(family, "dad", :relatives) == "gran dad aunt mum me F1 F2"
  expect ids_in(family, "half", :relatives) == "dad mum ex me half F2 F3"
}

test "relatives are limited only on the way up" {
  expect ids_in(family, "gran", :relatives, 0) == "gran dad aunt mum me F1 F2"
  expect ids_in(family, "dad", :relatives, 0) == "dad mum me F2"
  expect ids_in(family, "me", :relatives, 1) == "dad mum ex me half F2 F3"
}

test "siblings are relatives even with no recorded parents, and however they joined the family" {
  records = "0 @a@ INDI|0 @b@ INDI|1 FAMC @F1@|2 PEDI {each("birth", "adopted", "foster", "step")}"
    + "|0 @c@ INDI|0 @F1@ FAM|1 CHIL @a@|0 @F2@ FAM|1 WIFE @b@|1 CHIL @c@"
  expect ids_in(records, each("a", "b", "c"), :relatives) == "a b c F1 F2"
}

test "no branch is followed through someone who's left out" {
  expect ids_in(family, "me", :ancestors, except: "dad") == "mum me F2"
  expect ids_in(family, "gran", :descendants, except: "dad") == "gran aunt F1"
  expect ids_in(family, "me", :relatives, except: "dad") == "mum ex me half F2 F3"
  expect ids_in(family, "me", :relatives, except: "mum aunt") == "gran dad me F1 F2"
  expect ids_in(family, "me", :relatives, except: "dad mum") == "me F2"
}

test "a partner who's left out doesn't come, but their child does" {
  expect ids_in(family, "gran", :descendants, except: "mum") == "gran dad aunt me F1 F2"
}

test "siblings are still relatives if their only parent is left out" {
  expect ids_in(family, "aunt", :relatives, except: "gran") == "dad aunt mum me F1 F2"
}

test "a way around someone who's left out counts its own generations" {
  records = """
    0 @a@ INDI|0 @b@ INDI|0 @c@ INDI|0 @d@ INDI|0 @e@ INDI
    0 @F1@ FAM|1 HUSB @a@|1 CHIL @b@|1 CHIL @c@
    0 @F2@ FAM|1 HUSB @c@|1 CHIL @d@
    0 @F3@ FAM|1 HUSB @b@|1 WIFE @d@|1 CHIL @e@
    """
  expect ids_in(records, "a", :descendants, 2) == "a b c d e F1 F2 F3"
  expect ids_in(records, "a", :descendants, 2, except: "b") == "a c d F1 F2"
  expect ids_in(records, "a", :descendants, 3, except: "b") == "a c d e F1 F2 F3"
}

test "a loop in the tree ends" {
  expect ids_in("0 @a@ INDI|1 FAMC @F@|1 FAMS @F@|0 @F@ FAM", "a", each(Way.all)) == "a F"
}

test "an estranged line is dropped, with a warning where it's still named" with scenarios {
  tom = "0 @I2@ INDI|1 NAME Tom /Lee/|1 DEAT Y|1 NOTE He fell out with Hugh Lee"
  walter = "0 @I3@ INDI|1 NAME Walter /Lee/|1 DEAT Y|1 FAMS @F2@"
  others = "0 @I7@ INDI|1 NAME May /Lee/|1 DEAT Y|1 SOUR @S2@|1 FAMC @F2@|2 PEDI adopted"
    + "|0 @I8@ INDI|1 NAME Edith /Marsh/|1 DEAT Y|1 FAMS @F2@|0 @F1@ FAM|1 HUSB @I2@|1 CHIL @I1@"
    + "|0 @F2@ FAM|1 HUSB @I3@|1 WIFE @I8@|1 CHIL @I2@"
  register = "0 @S2@ SOUR|1 TITL Parish register"
  records = "0 @I1@ INDI|1 NAME Ann /Lee/|1 BIRT|2 DATE 1985|1 FAMC @F1@"
    + "|{tom}|1 ASSO @I4@|2 RELA Witness|1 FAMC @F2@|1 FAMS @F1@|{walter}"
    + "|0 @I4@ INDI|1 NAME Hugh /Lee/|1 DEAT Y|1 SOUR @S1@|1 FAMC @F2@|1 FAMS @F3@"
    + "|0 @I5@ INDI|1 NAME Ivy /Cole/|1 DEAT Y|1 FAMS @F3@"
    + "|0 @I6@ INDI|1 NAME Cy /Lee/|1 DEAT Y|1 FAMC @F3@|{others}|1 CHIL @I4@|1 CHIL @I7@"
    + "|0 @F3@ FAM|1 HUSB @I4@|1 WIFE @I5@|1 CHIL @I6@|0 @S1@ SOUR|1 TITL Army roll|{register}"
  with_tree(records, () => {
    expect run_command("cut tree.ged -r I2 -x I4") == CommandResult {
      stdout: output_of(
        "0 @I1@ INDI|1 FAMC @F1@|{tom}|1 FAMC @F2@|1 FAMS @F1@|{walter}|{others}|1 CHIL @I7@"
          + "|{register}"
      ),
      stderr: text_of(
        "branch: line 10: this text was kept, but seems to name Hugh /Lee/, who is left out"
          + "|branch: wrote 5 people (1 withheld), 2 families and 1 source"
      ),
    }
  })
}

test "the dates and the notes of someone who's left out still count" with scenarios {
  ann_and_bob = "0 @I3@ INDI|1 NAME Ann /Lee/|1 DEAT Y|1 FAMC @F1@"
    + "|0 @I4@ INDI|1 NAME Bob /Hay/|1 FAMS @F2@"
  expect_cut(
    "{dead_tom}|1 NOTE @N1@|1 FAMS @F1@"
      + "|0 @I2@ INDI|1 NAME Rosa /Diaz/|1 BIRT|2 DATE 1960|1 NOTE @N1@|1 FAMS @F1@|{ann_and_bob}"
      + "|0 @I5@ INDI|1 NAME Eve /Hay/|1 DEAT Y|1 BIRT|2 DATE 1850|1 FAMC @F2@"
      + "|0 @F1@ FAM|1 HUSB @I1@|1 WIFE @I2@|1 CHIL @I3@|1 MARR|2 DATE 1982"
      + "|0 @F2@ FAM|1 HUSB @I4@|1 CHIL @I5@|0 @N1@ NOTE They ran a shop",
    "-d I1 -d I4 -x I2 -x I5",
    "{dead_tom}|1 FAMS @F1@|{ann_and_bob}|0 @F1@ FAM|1 HUSB @I1@|1 CHIL @I3@|0 @F2@ FAM|1 HUSB @I4@",
    ["wrote 3 people (0 withheld), 2 families and 0 sources"],
  )
}

test "any branches of a generated tree give exactly the model's file" (
  model: BranchModel,
  request: Request,
) with scenarios {
  with_tree("", () => {
    outcome = run_command("cut - {model.options(request)}", input: model.input())
    expect outcome.exit_code == 0
    expect outcome.stdout == model.output(request)
  })
}
