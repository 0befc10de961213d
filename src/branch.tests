import ./cuts { records_named }
import ./gedcom
import ./samples { file_of }
import ./tree { Tree }

type Way = ancestors | descendants | relatives

// Returns the ids in the branch, in the file's order. All ids have spaces between them.
fn ids_in(
  records: Str,
  starts: Str,
  way: Way,
  generations: Size? = none,
  except: Str = "",
) -> Text {
  input = file_of(records)
  document = gedcom.parse(input)
  people = records_named(document, starts)
  left_out = Set.of(records_named(document, except))
  selection = match way {
    :ancestors => Selection { ancestors: people, left_out, generations }
    :descendants => Selection { descendants: people, left_out, generations }
    :relatives => Selection { relatives: people, left_out, generations }
  }

  members = members_of(Tree.new(document.records), selection)
  members.keys().sorted().map(id => (document.records[id].id else []).utf8_lossy()).join(" ")
}

const family = """
  0 @gran@ INDI|0 @dad@ INDI|0 @aunt@ INDI|0 @mum@ INDI|0 @ex@ INDI|0 @me@ INDI|0 @half@ INDI
  0 @F1@ FAM|1 WIFE @gran@|1 CHIL @dad@|1 CHIL @aunt@
  0 @F2@ FAM|1 HUSB @dad@|1 WIFE @mum@|1 CHIL @me@
  0 @F3@ FAM|1 HUSB @ex@|1 WIFE @mum@|1 CHIL @half@
  """

test "ancestors come without their other children or partners" {
  expect ids_in(family, "me", :ancestors) == "gran dad mum me F1 F2"
}

test "descendants come with their partners, but not those partners' other families" {
  expect ids_in(family, "gran", :descendants) == "gran dad aunt mum me F1 F2"
}

test "a branch can stop after some generations" {
  expect ids_in(family, "me", :ancestors, 0) == "me"
  expect ids_in(family, "me", :ancestors, 1) == "dad mum me F2"
  expect ids_in(family, "gran", :descendants, 1) == "gran dad aunt F1"
}

test "generations are counted from each start, even if another leads to it" {
  expect ids_in(family, each("me dad", "dad me"), :ancestors, 1) == "gran dad mum me F1 F2"
  expect ids_in(family, each("gran dad", "dad gran"), :descendants, 1)
    == "gran dad aunt mum me F1 F2"
}

test "someone who's first met as a partner is still followed as a descendant" {
  records = """
    0 @a@ INDI|0 @b@ INDI|0 @c@ INDI|0 @d@ INDI|0 @e@ INDI
    0 @F1@ FAM|1 HUSB @a@|1 CHIL @b@|1 CHIL @c@
    0 @F2@ FAM|1 HUSB @b@|1 WIFE @d@
    0 @F3@ FAM|1 HUSB @c@|1 CHIL @d@
    0 @F4@ FAM|1 WIFE @d@|1 CHIL @e@
    """
  expect ids_in(records, "a", :descendants) == "a b c d e F1 F2 F3 F4"
}

test "relatives include aunts and half-siblings, but not a mere partner's parents" {
  expect ids_in(family, "me", :relatives) == "gran dad aunt mum ex me half F1 F2 F3"
  expect ids_in(family, "dad", :relatives) == "gran dad aunt mum me F1 F2"
  expect ids_in(family, "half", :relatives) == "dad mum ex me half F2 F3"
}

test "relatives are limited only on the way up" {
  expect ids_in(family, "gran", :relatives, 0) == "gran dad aunt mum me F1 F2"
  expect ids_in(family, "dad", :relatives, 0) == "dad mum me F2"
  expect ids_in(family, "me", :relatives, 1) == "dad mum ex me half F2 F3"
}

test "siblings are relatives even with no recorded parents, and however they joined the family" {
  records = "0 @a@ INDI|0 @b@ INDI|1 FAMC @F1@|2 PEDI {each("birth", "adopted", "foster", "step")}"
    + "|0 @c@ INDI|0 @F1@ FAM|1 CHIL @a@|0 @F2@ FAM|1 WIFE @b@|1 CHIL @c@"
  expect ids_in(records, each("a", "b", "c"), :relatives) == "a b c F1 F2"
}

test "no branch is followed through someone who's left out" {
  expect ids_in(family, "me", :ancestors, except: "dad") == "mum me F2"
  expect ids_in(family, "gran", :descendants, except: "dad") == "gran aunt F1"
  expect ids_in(family, "me", :relatives, except: "dad") == "mum ex me half F2 F3"
  expect ids_in(family, "me", :relatives, except: "mum aunt") == "gran dad me F1 F2"
  expect ids_in(family, "me", :relatives, except: "dad mum") == "me F2"
}

test "a partner who's left out doesn't come, but their child does" {
  expect ids_in(family, "gran", :descendants, except: "mum") == "gran dad aunt me F1 F2"
}

test "siblings are still relatives if their only parent is left out" {
  expect ids_in(family, "aunt", :relatives, except: "gran") == "dad aunt mum me F1 F2"
}

test "a way around someone who's left out counts its own generations" {
  records = """
    0 @a@ INDI|0 @b@ INDI|0 @c@ INDI|0 @d@ INDI|0 @e@ INDI
    0 @F1@ FAM|1 HUSB @a@|1 CHIL @b@|1 CHIL @c@
    0 @F2@ FAM|1 HUSB @c@|1 CHIL @d@
    0 @F3@ FAM|1 HUSB @b@|1 WIFE @d@|1 CHIL @e@
    """
  expect ids_in(records, "a", :descendants, 2) == "a b c d e F1 F2 F3"
  expect ids_in(records, "a", :descendants, 2, except: "b") == "a c d F1 F2"
  expect ids_in(records, "a", :descendants, 3, except: "b") == "a c d e F1 F2 F3"
}

test "a loop in the tree ends" {
  expect ids_in("0 @a@ INDI|1 FAMC @F@|1 FAMS @F@|0 @F@ FAM", "a", each(Way.all)) == "a F"
}
