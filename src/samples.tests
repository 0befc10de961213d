// Helpers for writing small trees in tests.
import ./dates { Day }

// Turns "0 @I1@ INDI|1 NAME Ann" into lines.
pub fn lines_of(compact: Str) -> Text { compact.replace("|", "\n") + "\n" }

// Puts a header and a trailer around records that are written as for `lines_of`.
pub fn file_of(compact: Str) -> Text { lines_of("0 HEAD|{compact}|0 TRLR") }

pub const test_day = Day { year: 2027, month: 1, day: 6 }
