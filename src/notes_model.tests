// One dead person's generated notes, whose first lines may be pointers, and a plain model of what
// cutting them should give. It's written from NOTES.md, and calls none of the program.
import ./samples { file_of, output_of }

type NoteNumber = Int where 0 <= it < 5

type FirstLine =
  | text
  | nowhere
  | to_note(NoteNumber)
  | to_owner
  | to_outsider
  | to_submitter
  | to_marked_picture

// A record with a made-up tag is treated as a note is, whether the program knows the tag or not.
table NoteTag | spelling: Str {
  note        | "NOTE"
  snote       | "SNOTE"
  story       | "_STORY"
  todo        | "_TODO"
}

data Note { first_line: FirstLine, tag: NoteTag, is_cited: Bool, see_also: NoteNumber? }

pub type NotesModel { notes: [Note; 5] }

fn NotesModel.first_line(self, n: Int) -> Text {
  value = match @notes[n].first_line {
    :text => "@@tom@@"
    :nowhere => "@tom@"
    :to_note(other) => "@N{other}@"
    :to_owner => "@I1@"
    :to_outsider => "@I2@"
    :to_submitter => "@U@"
    :to_marked_picture => "@O@"
  }

  "0 @N{n}@ {@notes[n].tag.spelling} {value}"
}

// Writes the owner and the `kept` notes, with just the pointers to those.
fn NotesModel.records(self, kept: [Int]) -> Text {
  var lines: List<Text> = ["0 @I1@ INDI|1 DEAT Y"]
  for n in kept {
    if @notes[n].is_cited { lines.push("1 NOTE @N{n}@|2 CONT on {n}") }
  }

  for n in kept {
    lines.push("{@first_line(n)}|1 CONT is his|1 CONC  handle")
    if @notes[n].see_also is some(other) and kept.has(other) { lines.push("1 NOTE @N{other}@") }
  }

  lines.join("|")
}

pub fn NotesModel.input(self) -> Text {
  others = "0 @I2@ INDI|1 DEAT Y|0 @U@ SUBM|0 @O@ OBJE|1 RESN privacy"
  file_of("{@records([0, 1, 2, 3, 4])}|{others}")
}

fn NotesModel.targets(self, n: Int) -> List<Int> {
  first: Int? = if @notes[n].first_line is :to_note(other) { other } else { none }
  [first, @notes[n].see_also].filter_map(target => target)
}

// Returns the notes that can be reached from `starts` without leaving those that are `allowed`.
fn NotesModel.reached(self, starts: [Int], allowed: [Int]) -> List<Int> {
  var found = starts.filter(n => allowed.has(n))
  for _ in 0..5 {
    found = allowed.filter(n => found.has(n) or found.any(from => @targets(from).has(n)))
  }

  found
}

// A note that points to a marked record is withheld, and so are those that it leads to.
fn NotesModel.not_withheld(self) -> List<Int> {
  all: List<Int> = [0, 1, 2, 3, 4]
  withheld = @reached(all.filter(n => @notes[n].first_line == :to_marked_picture), all)
  all.filter(n => not withheld.has(n))
}

fn NotesModel.cited(self) -> List<Int> { [0, 1, 2, 3, 4].filter(n => @notes[n].is_cited) }

pub fn NotesModel.output(self) -> Text {
  var whole = @not_withheld()
  for _ in 0..5 {
    whole = whole.filter(n => match @notes[n].first_line {
      :text | :to_owner => true
      :to_note(other) => whole.has(other)
      else => false
    })
  }

  output_of(@records(@reached(@cited(), whole)))
}

// Returns the lines that should be reported as broken pointers.
pub fn NotesModel.broken_lines(self) -> List<Text> {
  @reached(@cited(), @not_withheld())
    .filter(n => @notes[n].first_line == :nowhere)
    .map(n => @first_line(n))
}
