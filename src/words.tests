// Tries names beside every kind of character, in each encoding.
import unicode
import server/scenarios { run_command }
import ./cut_helpers { cut_of }
import ./encoding
import ./gedcom
import ./main { expect_cut, warnings_in, with_tree }
import ./samples { dead_tom, dropped_for_ann, file_of, living_ann, utf16_of, wrote_one_person }

// Returns whether each of a dead man's notes is found to name one of the living.
fn are_found(
  char: Str,
  names: [List<u8>],
  notes: [List<u8>],
  is_utf16: Bool = false,
) -> List<Bool> {
  header = if char.is_empty() { "0 HEAD" } else { "0 HEAD\n1 CHAR {char}" }
  file = concat([
    "{header}\n0 @P@ INDI\n1 DEAT Y",
    notes.flat_map(note => concat(["\n1 NOTE ", note])),
    names.flat_map(name => concat(["\n0 INDI\n1 NAME ", name])),
    "\n0 TRLR",
  ])
  (_, input) = encoding.decode(if is_utf16 { utf16_of(file.utf8_lossy()) } else { file })
  mentions = cut_of(gedcom.parse(input)).mentions
  found = Set.of((mentions.get(1) else []).map(mention => mention.at))
  List.filled_by(notes.size, n => found.has(n + 2))
}

// Each of these is what the header calls the encoding, rightly or not, and whether it's UTF-16.
fn each_unicode() -> (Str, Bool) {
  each(("UTF-8", false), ("UNICODE", true), ("", false), ("ANSI", false), ("ANSEL", true))
}

// All of the first few thousand characters, and a sample of the rest.
fn many_characters() -> List<Char> {
  List
    .filled_by(0x20000, code => code)
    .filter(code => 0x20 <= code < 0x700 or 0x2000 <= code < 0x2100 or code % 97 == 1)
    .filter_map(code => Char.of(u32(code)))
}

test "in Unicode, anything but a letter or its accents ends a word" {
  (char, is_utf16) = each_unicode()
  characters = many_characters()
  (start, end) = each(("Ann Lee", ""), ("", "Ann Lee"), ("Ann", "Lee"))
  notes = characters.map(c => concat(["{start}{c}{end}"]))
  found = are_found(char, [concat(["Ann /Lee/"])], notes, is_utf16)
  for at, c in characters {
    kind = unicode.category(c).label
    is_accent = kind is "Mn" | "Mc" and not unicode.is_default_ignorable(c) and start != ""
    expect (c, found[at]) == (c, not (kind.starts_with("L") or is_accent))
  }
}

// Spells a number in letters, to make a name that's like no other.
fn given_name(n: Int) -> Text {
  "{n}".chars.map(digit => "{Char(u32(Int(digit) + 49))}").join("")
}

test "in Unicode, neither case nor the form of an accent hides a name" {
  (char, is_utf16) = each_unicode()
  letters = many_characters().filter(c => unicode.is_letter(c) and unicode.upper("{c}") != "{c}")
  surnames = letters.map(c => "{c}o{c}")
  capitals = surnames.map(surname => unicode.upper(surname))
  apart = surnames.map(surname => unicode.nfd(surname))
  (recorded, written) = each((surnames, capitals), (capitals, apart), (apart, surnames))
  names = List.filled_by(letters.size, n => concat(["{given_name(n)} /{recorded[n]}/"]))
  notes = List.filled_by(letters.size, n => concat(["{given_name(n)} {written[n]}"]))
  for at, is_found in are_found(char, names, notes, is_utf16) {
    expect (letters[at], is_found) == (letters[at], true)
  }
}

// Each ~ becomes the next of these bytes.
fn with_bytes(text: Str, bytes: [u8]) -> List<u8> {
  var rest = bytes.reversed()
  text.bytes.map(byte => if byte == '~' { rest.pop() else panic("there are enough") } else { byte })
}

fn is_found(char: Str, name: [u8], note: [u8]) -> Bool {
  are_found(char, [copy name], [copy note]) == [true]
}

test "capitals that follow a language's own rules don't hide a name" {
  (name, note) = each(
    ("İpek /Işık/", "İPEK IŞIK"),
    ("ALİ /YILMAZ/", "Ali Yılmaz"),
    ("Νίκος /Παππάς/", "ΝΙΚΟΣ ΠΑΠΠΑΣ"),
    ("Eva /Strauß/", "EVA STRAUSS"),
  )
  expect is_found("UTF-8", name, note)
}

test "a different accent makes a different name" {
  expect not is_found("UTF-8", "Rosa /Díaz/", each("Rosa Diaz", "Rosa Dìaz", "Rosa Di\u{300}az"))
}

test "a character that's split between lines is read whole" {
  note = with_bytes("ROSA D~\n2 CONC ~AZ", [0xc3, 0x8d])
  expect is_found(each("UTF-8", "", "ANSI"), "Rosa /Díaz/", note)
}

const windows_punctuation: List<u8> = [
  0x82, 0x84, 0x85, 0x86, 0x87, 0x89, 0x8b, 0x91, 0x92, 0x93, 0x94, 0x95, 0x96, 0x97, 0x9b,
  0xa0, 0xa1, 0xa7, 0xab, 0xb6, 0xb7, 0xbb, 0xbf,
]

test "Windows-1252's punctuation ends a word, and its letters don't" {
  char = each("ANSI", "windows-1252", "ASCII", "UTF-8", "")
  note = each("Ann Lee~s", "a~Ann Lee", "Ann~Lee")
  for mark in windows_punctuation { expect is_found(char, "Ann /Lee/", with_bytes(note, [mark])) }
  for letter in [0x8a, 0x8c, 0x8e, 0x9a, 0x9c, 0x9e, 0x9f, 0xc9, 0xdf, 0xe9, 0xff] {
    expect not is_found(char, "Ann /Lee/", with_bytes(note, [u8(letter)]))
  }
}

test "a letter and a mark in Windows-1252 aren't taken for one character of UTF-8" {
  letter: u8 = each(0xc9, 0xdf, 0xe9)
  for mark in windows_punctuation {
    note = with_bytes("Ann Le~~~", [letter, mark, if letter < 0xe0 { ' ' } else { mark }])
    expect is_found("ANSI", with_bytes("Ann /Le~/", [letter]), note)
  }
}

test "another encoding's letters aren't taken for Windows-1252's punctuation" {
  (char, letter) = each(("ANSEL", 0xa1), ("ANSEL", 0xb2), ("IBMPC", 0x94), ("MACINTOSH", 0xbf))
  expect is_found(
    char,
    with_bytes("Bj~rn /Lee/", [u8(letter)]),
    with_bytes("Bj~rn E. Lee", [u8(letter)]),
  )
  expect not is_found(char, "Ann /Lee/", with_bytes("Ann Lee~", [u8(letter)]))
}

test "a quote that's pasted from another encoding still ends a word" {
  expect is_found(each("ANSI", "ANSEL", "IBMPC", ""), "Ann /Lee/", with_bytes("~ Ann Lee’s", [
    0xe9,
  ]))
  expect is_found("ANSEL", "Ann /Lee/", with_bytes("Ann Lee~s", [each(0x92, 0xa0, 0xbb)]))
}

test "a name is found beside punctuation and spaces that aren't ASCII" with scenarios {
  warnings = List.filled_by(4, n => "line {n + 6}: {dropped_for_ann}")
  others = "1 NOTE He knew Ann Leeß and Éann Lee."
  expect_cut(
    "{dead_tom}|1 NOTE He leaves Ann Lee… of 12 Elm St|1 NOTE «Ann Lee»|1 NOTE Ann Lee¹"
      + "|1 NOTE Told by Ann\u{a0}Lee.|{others}|{living_ann}",
    "-a I1 --drop-mentions",
    "{dead_tom}|{others}",
    warnings + ["{wrote_one_person}"],
  )
}

test "a name is found in another case, or with its accents apart" with scenarios {
  friend = "1 NOTE «Jose\u{301} Díaz» was his friend."
  dropped = "this text was dropped, since it seems to name"
  expect_cut(
    "{dead_tom}|1 NOTE ROSA DÍAZ|1 NOTE Rosa Di\u{301}az|1 NOTE Иван Петров|{friend}"
      + "|0 @I2@ INDI|1 NAME Rosa /Díaz/|0 @I3@ INDI|1 NAME Иван /ПЕТРОВ/",
    "-a I1 --drop-mentions",
    "{dead_tom}|{friend}",
    [
      "line 6: {dropped} Rosa /Díaz/, who is withheld",
      "line 7: {dropped} Rosa /Díaz/, who is withheld",
      "line 8: {dropped} Иван /ПЕТРОВ/, who is withheld",
      wrote_one_person,
    ],
  )
}

test "a name is found beside Windows-1252's apostrophe" with scenarios {
  input = file_of("1 CHAR ANSI|{dead_tom}|1 NOTE Ann Lee~s house|{living_ann}")
  with_tree("", () => {
    outcome = run_command("cut - -a I1 --drop-mentions", input: input.bytes.replace("~", [0x92]))
    expect warnings_in(outcome) == ["6: {dropped_for_ann}"]
    expect not outcome.stdout.contains("Ann")
  })
}
