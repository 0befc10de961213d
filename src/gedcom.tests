import ./samples { file_of }

test "lines are grouped into records, each under its parent" {
  input = file_of("0 @I1@ INDI|1 NAME Ann /Lee/|2 GIVN Ann|3 _X|2 SURN Lee|1 SEX F")
  document = parse(input)
  expect document.records.map(record => record.kind) == [:about_the_file, :person]
  ann = document.records[1]
  expect ann.id == "I1".bytes and ann.value_of(:name) == "Ann /Lee/".bytes
  expect ann.lines.map(line => line.parent) == [0, 0, 1, 2, 1, 0]
  expect ann.lines_under(1).map(line => line.number) == [4, 6]
}

test "any line ending, indentation and blank lines are accepted" {
  ending = each("\n", "\r\n", "\r", "\n\r")
  input = "0 HEAD||0 @I1@ indi| \t1  NAME  Ann |0 TRLR|\u{1a}".replace("|", ending)
  document = parse(input)
  expect document.line_ending == ending and document.records[1].kind == :person
  line = document.records[1].lines[1]
  expect line.number == 4 and line.value == " Ann ".bytes
}

fn payload_in_person(line: Str) -> Payload {
  input = file_of("0 @I1@ INDI|{line}|0 @F1@ FAM")
  parse(input).records[1].lines[1].payload
}

test "a pointer has to lead to a record of the right kind" {
  expect payload_in_person(each("1 FAMC @F1@", "1 FAMS  @F1@ ", "1 _OWN @F1@")) == :pointer(2)
  expect payload_in_person(each("1 FAMC @F2@", "1 FAMC @I1@", "1 ASSO @I1@ Ann")) == :broken
  expect payload_in_person(each("1 CONC @F1@", "1 NOTE @@F1@@", "1 DATE @#DJULIAN@")) == :text
  expect payload_in_person(each("1 NOTE @", "1 NOTE @F1@ and @F1@", "1 HUSB")) == :text
}

test "a record whose level is wrong doesn't become part of the one above" {
  expect parse(
    file_of("0 @I1@ INDI|1 DEAT Y|1 @I2@ INDI|1 NAME Ann /Lee/|1 BIRT|2 DATE 1990")
  ) fails Invalid { line_number: 4, problem: :inner_id }
}

test "a damaged file is refused, with the line at fault" {
  expect parse(each("", "hello", "0 @I1@ INDI\n0 TRLR", "1 HEAD")) fails Invalid {
    line_number: 1,
    problem: :no_header,
  }

  expect parse(file_of(each("more of a note", "1st of May"))) fails Invalid {
    line_number: 2,
    problem: :no_level,
  }

  expect parse(file_of(each("2 DATE", "99999999999999999999 DATE"))) fails Invalid {
    line_number: 2,
    problem: :skipped_level,
  }

  expect parse(file_of(each("0 @I1 INDI", "0 @@ INDI"))) fails Invalid {
    line_number: 2,
    problem: :bad_id,
  }

  expect parse(file_of(each("1", "0 @I1@", "1 NAME\tAnn"))) fails Invalid {
    line_number: 2,
    problem: :bad_tag,
  }

  expect parse(file_of("0 @I1@ INDI|0 @I1@ NOTE")) fails Invalid {
    line_number: 3,
    problem: :repeated_id,
  }

  expect parse("0 HEAD\n0 @I1@ INDI\n") fails Invalid { line_number: 2, problem: :no_trailer }
  expect parse(file_of("0 TRLR")) fails Invalid { line_number: 3, problem: :after_trailer }
}
