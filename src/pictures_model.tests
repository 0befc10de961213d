// Generated pictures, some written out and some in records, and a plain model of which of them a
// dead man is sent with. It's written from NOTES.md, and calls none of the program.
import ./samples { file_of, submitter }

// Only Tom is in the branch. He cites the source.
table Owner    | start: Str                        | is_withheld: Bool {
  tom          | "0 @I1@ INDI|1 DEAT Y|1 SOUR @S@" | false
  source       | "0 @S@ SOUR"                      | false
  dead_cousin  | "0 @I2@ INDI|1 DEAT Y"            | false
  ann          | "0 @I3@ INDI"                     | true
  her_marriage | "0 @F@ FAM|1 WIFE @I3@"           | true
}

table Path  | text: Str {
  a         | "a.jpg"
  b         | "b.jpg"
  c         | "c.jpg"
  capital_a | "A.jpg"
  spaced_a  | "a.jpg "
  blank     | "  "
}

data File { path: Path, is_split: Bool }
data Picture { owner: Owner, files: [File?; 2], is_record: Bool, is_under_event: Bool }

pub type PicturesModel { pictures: [Picture; 6] }

fn Picture.paths(self) -> List<Path> {
  @files.filter_map(file => file?.path).filter(path => path != :blank)
}

fn Picture.details(self, n: Int, level: Int) -> Text {
  var lines = ""
  for file in @files.filter_map(file => file) {
    split = if file.is_split { "|{level + 1} CONC " } else { "" }
    lines.add("|{level} FILE {file.path.text[..1]}{split}{file.path.text[1..]}")
  }

  "{lines}|{level} TITL Picture {n}"
}

// Writes the records of these owners, with just the pictures that aren't `gone`.
fn PicturesModel.records(self, owners: [Owner], gone: Set<Int>) -> Text {
  var text = "", records = ""
  for owner in owners {
    text.add("|{owner.start}")
    for n, picture in @pictures {
      if picture.owner != owner { continue }
      level = if picture.is_under_event { 2 } else { 1 }
      if picture.is_under_event { text.add("|1 EVEN") }
      if gone.has(n) { continue }
      if picture.is_record {
        text.add("|{level} OBJE @O{n}@")
        records.add("|0 @O{n}@ OBJE{picture.details(n, 1)}")
      } else {
        text.add("|{level} OBJE{picture.details(n, level + 1)}")
      }
    }
  }

  text + records
}

pub fn PicturesModel.input(self) -> Text { file_of(@records(Owner.all, Set())) }

pub fn PicturesModel.output(self) -> Text {
  var gone = Set<Int>(), paths = Set<Path>()
  for _ in 0..@pictures.size {
    for n, picture in @pictures {
      if picture.owner.is_withheld or picture.paths().any(path => paths.has(path)) {
        gone.add(n)
        paths.extend(picture.paths())
      }
    }
  }

  file_of("{submitter()}{@records([:tom, :source], gone)}")
}
