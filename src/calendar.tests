test "a set has just the dates of its ranges, in a small world" {
  days = List.filled_by(4, day => Date.from_day_number(day))
  ranges = days.flat_map(from => from.through(days[3]).map(through => Dates { from, through }))
  chosen = [each(ranges), each(ranges), each(ranges)]
  listed = chosen.flat_map(dates => dates.from.through(dates.through))
  for asked in ranges {
    expect DateSet(chosen).has_any(asked)
      == asked.from.through(asked.through).any(date => listed.has(date))
    expect not DateSet([]).has_any(asked)
  }
}
