// Ranges of years in which someone may have been born, and how to combine them.

// An end that's none is open.
pub data Years { earliest: Int? = none, latest: Int? = none }

// Returns the years that are from `least` to `most` years after these. Both may be negative.
pub fn Years.shifted(self, least: Int, most: Int) -> Years {
  Years { earliest: @earliest.map(year => year + least), latest: @latest.map(year => year + most) }
}

// Returns the year, or none if it's before all of these.
pub fn Years.unless_too_early(self, year: Int?) -> Int? {
  if @earliest is some(first) and try year < first { none } else { year }
}

// Narrows a birth down by several clues. Where they conflict, one has a mistake in it, and it's
// safer to believe the later one. So a clue that ends before another begins is ignored.
pub fn settle(clues: [Years]) -> Years {
  // The result begins no earlier than any clue does.
  claim every clue in clues {
    if clue.earliest is some(year) { result.earliest is some(first) and year <= first }
  }

  // It only ends where some clue does, and never before it begins.
  claim if result.latest is some(last) { clues.any(clue => clue.latest == last) }
  claim if result.earliest is some(first) and result.latest is some(last) { first <= last }

  earliest = clues.filter_map(clue => clue.earliest).max()
  ends = clues.filter_map(clue => clue.latest)
  Years { earliest, latest: ends.filter(year => year >= (earliest else year)).min() }
}

test "clues that agree narrow the range, and the later of two that conflict wins" {
  wide = Years { earliest: 1800, latest: 1900 }
  expect settle([]) == Years {}
  expect settle([wide, Years { latest: 1850 }]) == Years { earliest: 1800, latest: 1850 }
  expect settle([wide, Years { earliest: 1900 }]) == Years { earliest: 1900, latest: 1900 }
  expect settle([wide, Years { earliest: 1901 }]) == Years { earliest: 1901 }
}
