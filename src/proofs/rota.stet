part of rota

proof fn comes_near_its_date(local: LocalTime, showing: Showing, clock: Zone) {
  spec day = local.date.day_number()
  claim (day - max_offset_days) * 86_400
    < comes_at(local, showing, clock)
    < (day + 1 + max_offset_days) * 86_400
}

proof fn shift_is_near_its_date(
  pattern: Pattern,
  leave: [Dates],
  date: Date,
  shift: Span,
  clock: Zone,
) {
  require pattern.has_shift(leave, date, shift, clock)
  claim shift.from > (date.day_number() - max_offset_days) * 86_400
  claim shift.until < (date.day_number() + pattern.nights() + 1 + max_offset_days) * 86_400

  if date.plus_days(pattern.nights()) is some(end_date) {
    comes_near_its_date(LocalTime { date: end_date, time: pattern.end }, :first, clock)
  }
}
