fn years(value: Str) -> (Int?, Int?) {
  span = parse(value).span()
  (span.first_year, span.latest_year())
}

test "a plain date ends on the last day that it could mean" {
  expect parse(each("3 FEB 1850", " 03  february 1850 ", "@#DGREGORIAN@ 3 Feb. 1850"))
    == :within(Span { first_year: 1850, last_day: Day { year: 1850, month: 2, day: 3 } })
  expect parse("SEP 1850").span().last_day == Day { year: 1850, month: 9, day: 31 }
  expect parse("1850").span().last_day == Day { year: 1850, month: 12, day: 31 }
}

test "a rough date is widened" {
  expect years(each("ABT 1850", "Abt. MAY 1850", "CAL 1850", "INT 1850 (at 40)")) == (1850, 1860)
  expect years("EST 1850") == (1850, 1870)
}

test "ranges and periods" {
  expect years(each("BEF 1850", "before 1 JAN 1850")) == (none, 1850)
  expect years(each("AFT 1850", "FROM 1850")) == (1850, none)
  expect years("BET 1850 AND MAY 1950") == (1850, 1950)
  expect years(each("TO 1950", "FROM 1 JAN 1850 TO 1950")) == (1950, 1950)
}

test "other calendars, and years that began in March" {
  expect years(each("2 FEB 1749/50", "1749/1750", "@#DJULIAN@ 25 DEC 1749")) == (1749, 1750)
  expect years(each("@#DFRENCH R@ 18 BRUM 8", "FRENCH_R 8")) == (1799, 1800)
  expect years(each("@#DHEBREW@ 1 TSH 5750", "HEBREW 5750")) == (1989, 1990)
  expect years(each("15 MAR 44 B.C.", "44 BCE")) == (-44, -43)
}

test "a date that can't be read never has an end" {
  expect years(each("", "unknown", "12 MAR 85", "985", "0000", "ABT", "19??", "@#DROMAN@ 12"))
    == (none, none)
  expect years(each("1985-03-12", "12/03/1985", "(born 1985)", "1885/1985", "BET 1985 AND 1885"))
    == (1985, none)
  expect years(each("1885 or 1985", "32 JAN 1985", "BET 1985", "1985/")) == (1985, none)
}

test "a period that runs backward, or whose start can't be read, has no end" {
  expect years(each("FROM 1990 TO 1899", "FROM 1990-03-12 TO 1899")) == (1990, none)
  expect years("FROM 1899 TO 1899") == (1899, 1899)
}

test "no wording puts 1985 in an earlier year" {
  words = [
    "", "ABT", "BEF", "AFT", "BET", "AND", "FROM", "TO", "INT", "MAY", "12", "1885", "JULIAN",
  ]
  for first in words {
    for second in words {
      for third in words {
        if parse("{first} {second} {third} 1985").span().latest_year() is some(year) {
          expect year >= 1985
        }
      }
    }
  }
}

// Each of these is a calendar's way to write a date, one of its months and one of its years.
const calendars: List<(Text, Text, Text)> = [
  ("*", "MAR", "1850"),
  ("JULIAN *", "MAR", "1850"),
  ("* BC", "MAR", "44"),
  ("FRENCH_R *", "BRUM", "8"),
  ("HEBREW *", "TSH", "5600"),
]

test "in every calendar, a date has an end only if all of its words belong there" {
  (form, own_month, year) = each(calendars)
  words = ["", "12", "32", "1985", "MAR", "BRUM", "TSH", "AFT", "OR"]
  for day in words {
    for month in words {
      start = "{day} {month}".trim()
      is_date = start == "" or start == own_month or start == "12 {own_month}"
      expect (parse(form.replace("*", "{start} {year}")).span().last_day is not none) == is_date
    }
  }
}

test "in every calendar, only B.C. puts a date before the year 1000" {
  calendar = each("", "JULIAN", "FRENCH_R", "HEBREW")
  for year in 0..=9999 {
    if parse("{calendar} {year}").span().latest_year() is some(latest) { expect latest >= 1000 }
  }
}
