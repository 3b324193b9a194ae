// Why counting a series' closed dates gives the same as going through the calendar day by day.
part of event_dates

proof fn skipped_dates_are_counted(
  rule: DateRule,
  first: DayNumber,
  days: [DayNumber],
  closed: ClosedDays,
) {
  require are_rising(days), every day: DayNumber { days.has(day) == rule.keeps_date(first, day) }
  claim days.count(day => closed.include(day)) == rule.count_skipped(first, closed)

  if time.parsed_date(rule.until) is some(until) {
    span = range_list(first, time.epoch_day(until) + 1)
    kept = span.filter(day => rule.keeps_date(first, day))
    listed = days.map(day => Int(day))
    prove every day in days {
      first <= day <= time.epoch_day(until) and span[day - first] == day
    }

    prove every day in days { kept.has(day) }
    prove every day: DayNumber {
      if rule.keeps_date(first, day) { listed.has(day) }
    }

    prove every day in kept { listed.has(day) } by {
      prove rule.keeps_date(first, day)
      prove first <= day <= until.day_number()
      prove days.has(day)
    }

    same_members_sorted(listed, kept, (a, b) => a < b)
    prove days.count(day => closed.include(day)) == listed.count(day => closed.include(day))
    prove kept.count(day => closed.include(day)) == rule.count_skipped(first, closed)
  }
}
