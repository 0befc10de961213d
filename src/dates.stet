// Reads the value of a DATE line as the span of time in which the event could have happened.

// A day in the Gregorian calendar, which is only used for comparing.
pub data Day { year: Int, month: Int = 12, day: Int = 31 }

pub Day is Ordered

// `slack` is how many years a date that's given this way may be out by.
pub table Accuracy | slack: Int {
  exact            | 0
  approximate      | 10
  estimated        | 20
}

// An end that's none is open.
pub data Span { first_year: Int? = none, last_day: Day? = none, accuracy: Accuracy = :exact }

// Only this end is widened, since it's the one that can count against someone's being alive.
pub fn Span.latest_year(self) -> Int? { (try @last_day).year + @accuracy.slack }

// The year of the end, with no slack. A year that overlaps two, as 1749/50 does, counts as the
// first.
pub fn Span.written_year(self) -> Int? {
  last = (try @last_day).year
  if @first_year == last - 1 { last - 1 } else { last }
}

// All that's known of a date that can't be read is the latest year in its text, if it has one.
pub type Date = within(Span) | unreadable(latest_year: Int?)

// A date that can't be read has no end, so it can never show that someone is dead. Its year counts
// as its start, so it can raise doubt.
pub fn Date.span(self) -> Span {
  match self {
    :within(span) => span
    :unreadable(latest_year) => Span { first_year: latest_year }
  }
}

pub fn Date.first_year(self) -> Int? { @span().first_year }

// Returns the latest year that the date seems to allow, even if it can't be read. That's enough to
// doubt a death, but never to show one.
pub fn Date.apparent_latest_year(self) -> Int? {
  match self {
    :within(span) => span.latest_year()
    :unreadable(latest_year) => latest_year
  }
}

type Calendar = gregorian | julian | french | hebrew

const month_names: [Str; 12] = [
  "JANUARY", "FEBRUARY", "MARCH", "APRIL", "MAY", "JUNE",
  "JULY", "AUGUST", "SEPTEMBER", "OCTOBER", "NOVEMBER", "DECEMBER",
]

const french_months: [Str; 13] = [
  "VENDEMIAIRE", "BRUMAIRE", "FRIMAIRE", "NIVOSE", "PLUVIOSE", "VENTOSE", "GERMINAL",
  "FLOREAL", "PRAIRIAL", "MESSIDOR", "THERMIDOR", "FRUCTIDOR", "COMPLEMENTAIRE",
]

const hebrew_months: [Str; 13] = [
  "TSH", "CSH", "KSL", "TVT", "SHV", "ADR", "ADS", "NSN", "IYR", "SVN", "TMZ", "AAV", "ELL",
]

// An earlier year is more often a slip, or 1985 written as 85, than a date in antiquity.
const first_likely_year = 1000

pub fn parse(value: [u8]) -> Date {
  text = value.upper_ascii().utf8_lossy().replace("@#DFRENCH R@", "FRENCH_R")
  words = text.words().map(word => word.trim_suffix("."))
  if parse_phrase(words) is some(span) { :within(span) } else { :unreadable(latest_year_in(text)) }
}

fn latest_year_in(text: Str) -> Int? {
  numbers = text.bytes.split_where(byte => not byte.is_digit())
  numbers.filter_map(digits => parse_full_year(digits)).max()
}

fn parse_phrase(words: [Str]) -> Span? {
  rest = words[min(1, words.size)..]
  match try words.first() {
    "ABT" | "ABOUT" | "CIRCA" | "CAL" => Span { ..try parse_date(rest), accuracy: :approximate }
    "EST" => Span { ..try parse_date(rest), accuracy: :estimated }
    "INT" => {
      phrase_at = rest.find_where(word => word.starts_with("(")) else rest.size
      Span { ..try parse_date(rest[..phrase_at]), accuracy: :approximate }
    }
    "BEF" | "BEFORE" => Span { last_day: (try parse_date(rest)).last_day }
    // A period is read as its end, when the person was still alive.
    "TO" => parse_date(rest)
    "FROM" if rest.find("TO") is some(at) => (try parse_ends(rest, at)).1
    "AFT" | "AFTER" | "FROM" => Span { first_year: (try parse_date(rest)).first_year }
    "BET" | "BETWEEN" => {
      (start, end) = try parse_ends(rest, try rest.find("AND"))
      Span { first_year: start.first_year, last_day: end.last_day }
    }
    else => parse_date(words)
  }
}

// Reads the dates on either side of a word. If they run backward, one has a mistake in it, so they
// count as unreadable.
fn parse_ends(words: [Str], at: Size) -> (Span, Span)? {
  start = try parse_date(words[..at])
  end = try parse_date(words[at + 1..])
  if (try start.first_year) > (try end.last_day).year { none } else { (start, end) }
}

table calendar_named(word: Str) -> Calendar? {
  "@#DGREGORIAN@" or "GREGORIAN" => :gregorian
  "@#DJULIAN@" or "JULIAN"       => :julian
  "FRENCH_R"                     => :french
  "@#DHEBREW@" or "HEBREW"       => :hebrew
  else                           => none
}

// Reads `[CALENDAR] [[DAY] MONTH] YEAR`. A year of another calendar overlaps two Gregorian ones.
fn parse_date(words: [Str]) -> Span? {
  calendar = calendar_named(try words.first()) else return parse_gregorian(words)
  rest = words[1..]
  match calendar {
    :gregorian => parse_gregorian(rest)
    :julian => two_years_from(try (try parse_gregorian(rest)).first_year)
    :french => two_years_from(try year_of(rest, french_months) + 1791)
    :hebrew => {
      year = try year_of(rest, hebrew_months) - 3761
      if year < first_likely_year { none } else { two_years_from(year) }
    }
  }
}

fn two_years_from(year: Int) -> Span { Span { first_year: year, last_day: Day { year: year + 1 } } }

// Reads `[[DAY] MONTH] YEAR` for its year, which may be short.
fn year_of(words: [Str], months: [Str]) -> Int? {
  year = try (try words.last()).parse_digits_max(10, 9999)
  (try last_day_in(year, words[..words.size - 1], months)).year
}

fn parse_gregorian(words: [Str]) -> Span? {
  last_word = try words.last()
  before = words[..words.size - 1]
  if last_word is "B.C" | "BC" | "BCE" { return two_years_from(-try year_of(before, month_names)) }

  (digits, dual) = last_word.cut('/')
  first_year = try parse_full_year(digits)
  year = if dual is some(ending) { try dual_year(first_year, ending) } else { first_year }
  Span { first_year, last_day: try last_day_in(year, before, month_names) }
}

// Reads `[[DAY] MONTH]`.
fn last_day_in(year: Int, words: [Str], months: [Str]) -> Day? {
  match words {
    [] => Day { year }
    [month] => Day { year, month: try parse_month(month, months) }
    [day, month] => Day {
      year,
      month: try parse_month(month, months),
      day: try day.parse_digits_max(10, 31),
    }
    else => none
  }
}

fn parse_full_year(digits: [u8]) -> Int? {
  year = try digits.parse_digits_max(10, 9999)
  if year < first_likely_year { none } else { year }
}

// Returns the later year of a date such as 1749/50.
fn dual_year(year: Int, ending: Str) -> Int? {
  if not ending.is_empty() and "{year + 1}".ends_with(ending) { year + 1 } else { none }
}

fn parse_month(word: Str, months: [Str]) -> Int? {
  if word.size < 3 { return none }
  (try months.find_where(name => name.starts_with(word))) + 1
}
