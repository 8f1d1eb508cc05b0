// Counts the days itself, so that it doesn't share the calendar that it checks.
test "each month runs from midnight UTC on its first day to the start of the next" {
  var start = 0
  for year in 1970..=2101 {
    is_leap = year % 4 == 0 and (year % 100 != 0 or year % 400 == 0)
    for index, days in [31, if is_leap { 29 } else { 28 }, 31, 30, 31, 30, 31, 31, 30, 31, 30, 31] {
      (month, end) = (month_of(start), start + days * 86_400)
      expect "{month}" == "{year}-{(index + 1).zero_pad(2)}" and month_of(end - 1) == month
      expect month_bounds(month) == (start, end)
      start = end
    }
  }
}
