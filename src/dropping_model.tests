// A dead man's generated records, whose text may name Ann Lee, and a plain model of what's left of
// them with --drop-mentions. It's written from NOTES.md, and calls none of the program.
import ./samples { file_of, output_of }

// He's R0, and these are the tags of R0 to R5. W is his dead wife, and R6 is Ann.
const tags: List<Text> = ["INDI", "SOUR", "NOTE", "NOTE", "OBJE", "REPO"]

type Cited = Int where 1 <= it <= 5
type Level = Int where 1 <= it <= 4

table Words | text: Str {
  plain     | "a b c"
  more      | "d e f"
  given     | "Ann"
  surname   | " Lee"
  full      | "Ann Lee"
}

type Entry =
  | event(Words)
  | note(Words)
  | cont(Words)
  | conc(Words)
  | pointer(Cited)
  | family
  | picture
  | file(Words)
  | title(Words)
  | name(Words)

// A level is lowered if it would skip one. Only a note may begin with a pointer.
data Page { first: Words, begins_with: Cited?, entries: [(Level, Entry)?; 6] }

pub type DroppingModel { pages: [Page; 6] }

// `parent` is a position among all of the rows. A record's first row is its own parent.
data Row { record: Int, level: Int, parent: Int, text: Text, target: Int? = none }

fn Row.is_link(self) -> Bool { @text == "FAMS @F@" and @level == 1 }

fn Row.tag(self) -> Str {
  if @level == 0 { tags[@record] } else { @text[..4] }
}

fn DroppingModel.rows(self) -> List<Row> {
  var rows = List<Row>()
  for record, page in @pages {
    first: Int? = if tags[record] == "NOTE" { page.begins_with } else { none }
    value = if first is some(n) { "@R{n}@" } else { "{page.first.text}" }
    text = "@R{record}@ {tags[record]} {value}"
    rows.push(Row { record, level: 0, parent: rows.size, text, target: first })
    var entries = page.entries.filter_map(entry => entry)
    if record == 0 {
      entries.extend([(1, :pointer(1)), (1, :pointer(4)), (1, :pointer(5))])
    }

    for (wish, entry) in entries {
      level = min(wish, rows[rows.size - 1].level + 1)
      parent = rows.find_last_where(row => row.level < level) else panic("there's a first row")
      rows.push(row_of(entry, record, level, parent))
    }

    if record == 0 {
      rows.push(Row { record, level: 1, parent: 0, text: "DEAT Y" })
    }
  }

  rows
}

fn row_of(entry: Entry, record: Int, level: Int, parent: Int) -> Row {
  text = match entry {
    :event(words) => "EVEN {words.text}"
    :note(words) => "NOTE {words.text}"
    :cont(words) => "CONT {words.text}"
    :conc(words) => "CONC {words.text}"
    :pointer(n) => "{tags[n]} @R{n}@"
    :family => "FAMS @F@"
    :picture => "OBJE"
    :file(words) => "FILE {words.text}"
    :title(words) => "TITL {words.text}"
    :name(words) => "NAME {words.text}"
  }

  Row { record, level, parent, text, target: if entry is :pointer(n) { n } else { none } }
}

const his_family = "0 @W@ INDI|1 DEAT Y|0 @F@ FAM|1 HUSB @R0@|1 WIFE @W@"

pub fn DroppingModel.input(self) -> Text {
  lines = @rows().map(row => "{row.level} {row.text}")
  file_of("{lines.join("|")}|{his_family}|0 @R6@ INDI|1 NAME Ann /Lee/")
}

// Returns the rows that go, given the line numbers in the warnings. The first row is line 2.
fn gone_rows(rows: [Row], warned: [Int]) -> Set<Int> {
  var gone = Set<Int>()
  for number in warned {
    var at = number - 2
    while rows[at].text.starts_with("CON") { at = rows[at].parent }
    gone.add(at)

    above = rows[at].parent
    further = rows[above].parent
    match "{rows[further].tag()} {rows[above].tag()} {rows[at].tag()}".words().list() {
      [_, "REPO", "NAME"] | [_, "OBJE", "FILE" | "TITL"] => _ = gone.add(above)
      ["OBJE", "FILE", "TITL"] => _ = gone.add(further)
      else => {}
    }
  }

  for _ in 0..tags.size {
    for at, row in rows {
      target = rows.find_where(first => first.record == row.target)
      if gone.has(row.parent) or (target is some(first) and gone.has(first)) { gone.add(at) }
    }
  }

  gone
}

pub fn DroppingModel.output(self, warned: [Int]) -> Text {
  rows = @rows()
  gone = gone_rows(rows, warned)
  var kept = List<Row>()
  for at, row in rows {
    if at == 0 and gone.has(at) { kept.push(Row { ..row, text: "@R0@ INDI" }) }
    if row.is_link() or not gone.has(at) { kept.push(row) }
  }

  var reached = Set<Int>.of([0])
  for _ in 0..tags.size {
    reached.extend(kept.filter(row => reached.has(row.record)).filter_map(row => row.target))
  }

  lines = kept.filter(row => reached.has(row.record)).map(row => "{row.level} {row.text}")
  output_of("{lines.join("|")}|{his_family}")
}
