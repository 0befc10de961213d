import server/scenarios { CommandResult, read_file_bytes, run_command }
import ./cut_helpers { cut_of }
import ./gedcom
import ./main { with_tree }
import ./samples {
  dead_tom, file_of, output_of, submitter, test_day, text_of, utf16_of, wrote_one_person,
}
import ./tree { Tree }

fn written(input: [u8]) -> List<u8> {
  document = gedcom.parse(input)
  write(document, cut_of(document))
}

test "the header keeps its format, and nothing about the owner" {
  input = file_of(
    "1 SOUR Trees|2 VERS 9|2 CORP Ann|3 NAME Ann|2 _TREE Ann's|1 FILE ann.ged|1 COPR Ann"
      + "|1 NOTE Ann|1 SUBM @U@|1 GEDC|2 VERS 5.5.1|2 FORM LINEAGE-LINKED|1 CHAR ANSEL|1 DEST @U@"
      + "|0 @I1@ INDI|0 @U@ SUBM|1 NAME Ann"
  )
  expect written(input).utf8_lossy() == file_of(
    "1 SOUR Trees|2 VERS 9|1 GEDC|2 VERS 5.5.1"
      + "|2 FORM LINEAGE-LINKED|1 CHAR ANSEL|{submitter()}|0 @I1@ INDI"
  )
}

test "a placeholder's id is replaced if it could be a name" {
  input = file_of(
    "0 @Ada@ INDI|1 DEAT Y|1 FAMS @AdaAndBob@|0 @Bob@ INDI Bob Lee|0 @X2@ INDI"
      + "|0 @AdaAndBob@ FAM|1 husb @Bob@ |1 CHIL @X2@"
  )
  expect written(input).utf8_lossy() == output_of(
    "0 @Ada@ INDI|1 DEAT Y|1 FAMS @X4@"
      + "|0 @X3@ INDI|0 @X2@ INDI|0 @X4@ FAM|1 HUSB @X3@|1 CHIL @X2@"
  )
}

test "text on a source's first line is left out only if a living person cites it too" {
  ada = "0 @I1@ INDI|1 DEAT Y|1 SOUR @S1@"
  source = "0 @S1@ SOUR Tim born 1990|1 CONT at Leeds|1 TITL Bible|1 CONC , Yorkshire"
  expect written(file_of("{ada}|{source}")).utf8_lossy() == output_of("{ada}|{source}")
  expect written(file_of("{ada}|{source}|0 @I2@ INDI|1 NAME Tim|1 SOUR @S1@")).utf8_lossy()
    == output_of("{ada}|0 @S1@ SOUR|1 TITL Bible")
}

test "a pointer on a record's first line is followed, or left out" {
  ada = "0 @I1@ INDI|1 DEAT Y|1 NOTE @N1@"
  notes = "0 @N1@ NOTE @N2@|0 @N2@ NOTE Kept bees"
  expect written(file_of("{ada}|{notes}")).utf8_lossy() == output_of("{ada}|{notes}")
  expect written(file_of("{ada}|0 @N1@ NOTE @gone@")).utf8_lossy()
    == output_of("0 @I1@ INDI|1 DEAT Y")
}

test "a note keeps its spaces, its @ signs and a character that's split between lines" {
  ending = each("\n", "\r\n", "\r")
  records = concat([
    "0 @I1@ INDI|1 DEAT Y|1 NOTE  two  spaces |2 CONC  caf",
    [0xc3],
    "|2 CONC ",
    [0xa9],
    "|2 CONT|2 CONT \t|2 CONT @I9@|2 CONT a@@b.example|1 NOTE @N1@|0 @N1@ NOTE |1 CONC 0 TRLR|0 TRLR|",
  ])
  expect written(concat(["0 HEAD|", records]).replace("|", ending))
    == concat(["0 HEAD|{submitter()}|", records]).replace("|", ending)
}

test "the header and the ids of placeholders say nothing about the living" with scenarios {
  format = "1 GEDC|2 VERS 5.5.1|1 CHAR UTF-8"
  tom = "0 @Tom@ INDI|1 NAME Tom /Lee/|1 DEAT Y"
  records = """
    1 SOUR Trees|2 VERS 9|2 CORP Ann Lee|1 FILE ann.ged|1 SUBM @U1@|{format}|1 NOTE Ann's own tree
    0 @U1@ SUBM|1 NAME Ann Lee|1 ADDR 12 Elm Street
    {tom}|1 FAMS @TomAndRosa@
    0 @Rosa@ INDI|1 NAME Rosa /Diaz/|1 FAMS @TomAndRosa@
    0 @X2@ INDI|1 NAME Ann /Lee/|1 FAMC @TomAndRosa@
    0 @TomAndRosa@ FAM|1 HUSB @Tom@|1 WIFE @Rosa@|1 CHIL @X2@|1 MARR|2 DATE 1980
    """
  with_tree(records, () => {
    expect run_command("cut tree.ged -d Tom") == CommandResult {
      stdout: file_of(
        "1 SOUR Trees|2 VERS 9|{format}|{submitter()}|{tom}|1 FAMS @X4@"
          + "|0 @X3@ INDI|1 FAMS @X4@|0 @X2@ INDI|1 FAMC @X4@"
          + "|0 @X4@ FAM|1 HUSB @Tom@|1 WIFE @X3@|1 CHIL @X2@"
      ),
      stderr: "branch: wrote 3 people (2 withheld), 1 family and 0 sources\n",
    }
  })
}

test "line endings and a note's spaces are kept, but not indentation or blank lines"
    with scenarios {
  note = "1 NOTE  He sold the hon|2 CONC ey  at |2 CONC the market.|2 CONT"
    + "|2 CONT   Write to mill@@farm"
  input = file_of("1 CHAR UTF-8||0 @I1@ INDI|  1 NAME Tom /Lee/|\t1 DEAT Y|{note}")
  expected = file_of("1 CHAR UTF-8|{submitter()}|{dead_tom}|{note}")
  with_tree("", () => {
    expect run_command("cut - -a I1", input: input.replace("\n", "\r\n")) == CommandResult {
      stdout: expected.replace("\n", "\r\n"),
      stderr: "branch: {wrote_one_person}\n",
    }
  })
}

// Returns UTF-16 with a byte order mark, in which < and > become the two halves of one character.
fn with_split_character(text: Str) -> List<u8> {
  units = utf16_of("\u{feff}{text}")
  units.replace(utf16_of("<"), [0x3c, 0xd8]).replace(utf16_of(">"), [0x33, 0xdf])
}

test "a file in UTF-16 is written in UTF-16" with scenarios {
  records = "0 @I1@ INDI|1 DEAT Y|1 NOTE <|2 CONC >"
  with_tree("", () => {
    expect run_command(
      "cut - -a I1 -o side.ged",
      input: with_split_character(file_of(records)),
    ).exit_code == 0
    expect read_file_bytes("side.ged") == with_split_character(output_of(records))
  })
}

// The tests below generate small trees, with loops and one-sided links, and check the output's text
// against the spec without using the program's reader.

type Person = u8 where it < 6
type Family = u8 where it < 4

table Life | lines: Str                              | is_dead: Bool {
  died     | "1 BIRT|2 DATE 1950|1 DEAT|2 DATE 2000" | true
  young    | "1 BIRT|2 DATE 1950"                    | false
  mistyped | "1 BIRT|2 DATE 1850|1 RESI|2 DATE 2020" | false
}

data Link { person: Person, family: Family, is_child: Bool, is_in_person: Bool, is_in_family: Bool }

data Sample { lives: [Life; 6], links: List<Link>, witnesses: List<(Person, Person)> }

fn Sample.text(self) -> Text {
  var lines = List<Text>()
  for n, life in @lives {
    lines.push(
      "0 @I{n}@ INDI|1 NAME about{n}|{life.lines}|1 NOTE @N{n}@|1 SOUR @S{n}@|1 OBJE @gone@"
    )
    for link in @links.filter(
      link => link.person == n and (link.is_in_person or not link.is_in_family)
    ) {
      lines.push("1 {if link.is_child { "FAMC" } else { "FAMS" }} @F{link.family}@|2 NOTE about{n}")
    }

    for (_, witness) in @witnesses.filter(pair => pair.0 == n) {
      lines.push("1 ASSO @I{witness}@|2 NOTE about{witness}")
    }

    lines.push("0 @N{n}@ NOTE about{n} |1 CONC  x|1 CONT|0 @S{n}@ SOUR|1 TITL about{n}")
  }

  for n in 0..4 {
    lines.push("0 @F{n}@ FAM")
    for link in @links.filter(link => link.family == n) {
      if not link.is_child { lines.push("1 MARR|2 NOTE about{link.person}") }
      if link.is_in_family {
        lines.push(
          "1 {if link.is_child { "CHIL" } else { "WIFE" }} @I{link.person}@|2 NOTE about{link.person}"
        )
      }
    }
  }

  file_of(lines.join("|"))
}

// Person 0, their descendants, and everyone's partners.
fn Sample.expected_people(self) -> Set<Int> {
  var descendants = Set<Int>.of([0]), people = Set<Int>.of([0])
  for _ in 0..6 {
    for partner in @links {
      if partner.is_child or not descendants.has(partner.person) { continue }
      for link in @links.filter(link => link.family == partner.family) {
        people.add(link.person)
        if link.is_child { descendants.add(link.person) }
      }
    }
  }

  people
}

fn expect_whole_pointers(output: Str) {
  for line in output.lines() {
    if line.words().list() is [level, _, pointer] and level != "0" and pointer.starts_with("@") {
      expect output.count("\n0 {pointer} ") == 1
    }
  }
}

test "the output has the branch, whole pointers, exact notes and nothing on the living" (
  sample: Sample,
) {
  output = written(sample.text()).utf8_lossy()
  expect_whole_pointers(output)
  people = sample.expected_people()
  for n, life in sample.lives {
    record = output.cut_text("0 @I{n}@ INDI\n").1
    expect (record is not none) == people.has(n)
    if people.has(n) and life.is_dead {
      expect output.contains(
        text_of("0 @I{n}@ INDI|1 NAME about{n}|{life.lines}|1 NOTE @N{n}@|1 SOUR @S{n}@")
      )
      expect output.contains(
        text_of("0 @N{n}@ NOTE about{n} |1 CONC  x|1 CONT|0 @S{n}@ SOUR|1 TITL about{n}")
      )
    } else {
      expect not output.contains("about{n}")
      for line in (record else "").lines() {
        if line.starts_with("0 ") { break }
        expect line.starts_with("1 FAMC @") or line.starts_with("1 FAMS @")
      }
    }
  }
}

test "a damaged file is refused, or gives a file that can be read" (
  sample: Sample,
  position: u16,
  new_byte: u8?,
) {
  var input = sample.text().into_bytes()
  at = Int(position) % input.size
  if new_byte is some(byte) { input[at] = byte } else { _ = input.remove(at) }
  document = gedcom.parse(input) catch _ { return }
  tree = Tree.new(document.records)
  everyone = List
    .filled_by(tree.records.size, id => Size(id))
    .filter(id => tree.records[id].kind is :person | :family)
  output = write(document, Cut.new(tree, Set.of(everyone), test_day))
  for record in gedcom.parse(output).records {
    expect record.lines.all(line => line.payload != :broken)
  }
}
