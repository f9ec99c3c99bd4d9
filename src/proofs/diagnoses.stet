// Why a group's count stays right as the group grows.
part of diagnoses

proof fn one_more_day(
  comparison: Comparison,
  clock: ClockTable,
  first: Day,
  day: Day,
  hours: Span,
  count: Int,
) {
  require first < day and periods.is_span_of(hours, day, day, clock)
  require any span: Span {
    periods.is_span_of(span, first, day - 1, clock)
      and count == comparison.count_differing(span.start, span.end)
  }

  spec total = count + comparison.count_differing(hours.start, hours.end)
  claim any span: Span {
    periods.is_span_of(span, first, day, clock)
      and total == comparison.count_differing(span.start, span.end)
  }

  prove every span: Span {
    if periods.is_span_of(span, first, day - 1, clock) {
      periods.is_span_of(Span { start: span.start, end: hours.end }, first, day, clock)
        and comparison.count_differing(span.start, hours.end)
          == comparison.count_differing(span.start, span.end)
            + comparison.count_differing(hours.start, hours.end)
    }
  } by {
    prove clock.shows(span.end) >= 24 * day and clock.shows(hours.start) >= 24 * day

    // The day begins just where the group ended.
    prove span.end == hours.start
  }
}
