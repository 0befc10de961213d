import ./branch
import ./gedcom
import ./samples { file_of, lines_of, test_day }
import ./tree { Tree }

// Cuts the descendants of the first record after the header.
fn written(input: [u8]) -> List<u8> {
  document = gedcom.parse(input)
  tree = Tree.new(document.records)
  write(document, Cut.new(tree, branch.follow(tree.links, 1, :descendants, none), test_day))
}

const submitter = "1 SUBM @X1@|0 @X1@ SUBM|1 NAME Withheld"

test "the header keeps its format, and nothing about the owner" {
  input = file_of(
    "1 SOUR Trees|2 VERS 9|2 CORP Ann|3 NAME Ann|2 _TREE Ann's|1 FILE ann.ged|1 COPR Ann"
      + "|1 NOTE Ann|1 SUBM @U@|1 GEDC|2 VERS 5.5.1|2 FORM LINEAGE-LINKED|1 CHAR ANSEL|1 DEST @U@"
      + "|0 @I1@ INDI|0 @U@ SUBM|1 NAME Ann"
  )
  expect written(input).utf8_lossy() == file_of(
    "1 SOUR Trees|2 VERS 9|1 GEDC|2 VERS 5.5.1"
      + "|2 FORM LINEAGE-LINKED|1 CHAR ANSEL|{submitter}|0 @I1@ INDI"
  )
}

test "a placeholder's id is replaced if it could be a name" {
  input = file_of(
    "0 @Ada@ INDI|1 DEAT Y|1 FAMS @AdaAndBob@|0 @Bob@ INDI Bob Lee|0 @X2@ INDI"
      + "|0 @AdaAndBob@ FAM|1 @Bob@ husb @Bob@ |1 CHIL @X2@"
  )
  expect written(input).utf8_lossy() == file_of(
    "{submitter}|0 @Ada@ INDI|1 DEAT Y|1 FAMS @X4@"
      + "|0 @X3@ INDI|0 @X2@ INDI|0 @X4@ FAM|1 HUSB @X3@|1 CHIL @X2@"
  )
}

test "a note keeps its spaces, its @ signs and a character that's split between lines" {
  ending = each("\n", "\r\n", "\r")
  records = concat([
    "0 @I1@ INDI|1 DEAT Y|1 NOTE  two  spaces |2 CONC  caf",
    [0xc3],
    "|2 CONC ",
    [0xa9],
    "|2 CONT|2 CONT \t|2 CONT @I9@|2 CONT a@@b.example|1 NOTE @N1@|0 @N1@ NOTE |1 CONC 0 TRLR|0 TRLR|",
  ])
  expect written(concat(["0 HEAD|", records]).replace("|", ending))
    == concat(["0 HEAD|{submitter}|", records]).replace("|", ending)
}
