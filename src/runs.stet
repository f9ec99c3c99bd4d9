// Finds where two profiles differ.
import ./clock_table { Hour, Span }
import ./profile { Profile }

// Consecutive hours, in each of which their quantity is `gap` more than ours.
pub data Run { span: Span, gap: Int }

spec fn gap_at(ours: Profile, theirs: Profile, hour: Hour) -> Int {
  theirs.at(hour) - ours.at(hour)
}

spec fn is_true(run: Run, ours: Profile, theirs: Profile, period: Span) -> Bool {
  run.gap != 0
    and period.start <= run.span.start < run.span.end <= period.end
    and every hour in run.span.start..run.span.end { gap_at(ours, theirs, hour) == run.gap }
}

// Two runs don't overlap, and couldn't have been one.
spec fn is_before(earlier: Run, later: Run) -> Bool {
  earlier.span.end < later.span.start
    or (earlier.span.end == later.span.start and earlier.gap != later.gap)
}

fn listed_hours(ours: Profile, theirs: Profile) -> List<Hour> {
  claim every hour: Hour {
    if ours.kwh.has(hour) or theirs.kwh.has(hour) { result.has(hour) }
  }

  claim every i in 1..result.size { result[i - 1] < result[i] }

  var hours = (ours.kwh.keys() + theirs.kwh.keys()).sorted()
  hours.dedup()
  hours
}

// Hours outside `period` aren't compared, and only those in `hours` are looked at.
fn between(ours: Profile, theirs: Profile, period: Span, hours: [Hour]) -> List<Run> {
  proved require every i in 1..hours.size { hours[i - 1] < hours[i] }
  proved require every hour in period.start..period.end {
    if gap_at(ours, theirs, hour) != 0 { hours.has(hour) }
  }

  claim every run in result { is_true(run, ours, theirs, period) }
  claim every i in 1..result.size { is_before(result[i - 1], result[i]) }
  claim every hour in period.start..period.end {
    if gap_at(ours, theirs, hour) != 0 {
      any run in result { run.span.has(hour) }
    }
  }

  var runs = List<Run>()
  for done, hour in hours {
    invariant every run in runs { is_true(run, ours, theirs, period) }
    invariant runs.size == 0 or (done > 0 and runs[runs.size - 1].span.end <= hours[done - 1] + 1)
    invariant every seen in hours[..done] {
      if period.has(seen) and gap_at(ours, theirs, seen) != 0 {
        any run in runs { run.span.has(seen) }
      }
    }

    gap = theirs.at(hour) - ours.at(hour)
    if gap == 0 or not period.has(hour) { continue }
    if edit runs.last() is some(run) and run.span.end == hour and run.gap == gap {
      run.span.end += 1
    } else {
      runs.push(Run { span: Span { start: hour, end: hour + 1 }, gap })
    }
  }

  runs
}

// Two profiles, with the runs in which they differ.
pub type Comparison {
  pub readonly ours: Frozen<Profile>,
  pub readonly theirs: Frozen<Profile>,
  pub readonly period: Span,
  pub readonly runs: List<Run>,
}
  claim every run in @runs { is_true(run, @ours, @theirs, @period) }
  claim every i in 1..@runs.size { is_before(@runs[i - 1], @runs[i]) }
  claim every hour in @period.start..@period.end {
    if gap_at(@ours, @theirs, hour) != 0 {
      any run in @runs { run.span.has(hour) }
    }
  }

// A compared hour that differs is in exactly one run, and any other hour is in none.
pub proof fn each_difference_is_in_one_run(comparison: Comparison, hour: Hour) {
  spec differs =
    comparison.period.has(hour) and comparison.theirs.at(hour) != comparison.ours.at(hour)
  claim comparison.runs.count(run => run.span.has(hour)) == if differs { 1 } else { 0 }
}

pub spec fn Comparison.gap_at(self, hour: Hour) -> Int { gap_at(@ours, @theirs, hour) }

// Our quantity, even for an hour that a claim's arithmetic has taken beyond the range of Int.
pub spec fn Comparison.our_kwh(self, hour: Int) -> Int {
  if Int.min_value() <= hour <= Int.max_value() { @ours.at(hour) } else { 0 }
}

pub fn Comparison.new(take ours: Profile, take theirs: Profile, period: Span) -> Comparison {
  runs = between(ours, theirs, period, listed_hours(ours, theirs))
  Comparison { ours: Frozen.of(ours), theirs: Frozen.of(theirs), period, runs }
}

// Compares the same profiles over a short period, without going through all of their hours.
pub fn Comparison.during(self, period: Span) -> Comparison {
  claim identical(result.ours, @ours) and identical(result.theirs, @theirs)
  claim result.period == period

  hours = List.filled_by(period.size(), i => period.start + i)
  Comparison { ours: @ours, theirs: @theirs, period, runs: between(@ours, @theirs, period, hours) }
}

pub spec fn Comparison.count_differing(self, start: Hour, end: Hour) -> Int {
  range_list(start, end).count(hour => @gap_at(hour) != 0)
}

pub proof fn counts_add_up(comparison: Comparison, start: Hour, middle: Hour, end: Hour) {
  require start <= middle <= end
  claim comparison.count_differing(start, end)
    == comparison.count_differing(start, middle) + comparison.count_differing(middle, end)
}

pub fn Comparison.differing_hours(self) -> Int {
  claim result == @count_differing(@period.start, @period.end)

  var count = 0
  spec var done: Hour = @period.start
  for at, run in @runs {
    invariant done == if at == 0 { @period.start } else { @runs[at - 1].span.end }
    invariant count == @count_differing(@period.start, done)

    prove every hour in done..run.span.start { @gap_at(hour) == 0 }
    prove @count_differing(run.span.start, run.span.end) == run.span.end - run.span.start
    proof counts_add_up(self, @period.start, done, run.span.start)
    count += run.span.size()
    spec done = run.span.end
  }

  prove every hour in done..@period.end { @gap_at(hour) == 0 }
  count
}

pub fn Comparison.agrees(self) -> Bool {
  claim result == every hour in @period.start..@period.end { @theirs.at(hour) == @ours.at(hour) }

  @runs.is_empty()
}

// Returns the hours from the first difference to the last.
pub fn Comparison.extent(self) -> Span? {
  claim (result is none) == @runs.is_empty()
  claim if result is some(span) {
    span.start == @runs[0].span.start and span.end == @runs[@runs.size - 1].span.end
  }

  claim if result is some(span) {
    every run in @runs { span.start <= run.span.start and run.span.end <= span.end }
  }

  start = try @runs.map(run => run.span.start).min()
  end = try @runs.map(run => run.span.end).max()
  Span { start, end }
}
