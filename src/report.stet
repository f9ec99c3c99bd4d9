// Words a finding for the trader.
import unicode
import ./clock_table { ClockTable, Span }
import ./explanations { Explanation }
import ./findings { Finding }
import ./profile { Profile }
import ./runs { Comparison }

fn total(profile: Profile, span: Span) -> Int {
  var kwh = 0
  for hour in span.start..span.end { kwh += profile.at(hour) }
  kwh
}

fn run_table(comparison: Comparison, clock: ClockTable) -> Text {
  var lines: List<List<Text>> = [
    ["first hour", "last hour", "hours", "our kWh", "their kWh", "each hour"],
  ]

  for run in comparison.runs {
    lines.push([
      clock.local(run.span.start).text(),
      clock.local(run.span.end - 1).text(),
      "{run.span.size()}",
      "{total(comparison.ours, run.span)}",
      "{total(comparison.theirs, run.span)}",
      if run.gap > 0 { "+{run.gap}" } else { "{run.gap}" },
    ])
  }

  unicode.format_table(lines, [:left, :left, :right, :right, :right, :right])
}

fn headline(finding: Finding) -> Text {
  count = finding.comparison.runs.sum(run => run.span.size())
  hours = if count == 1 { "1 hour" } else { "{count} hours" }
  match (finding.has_schedule, finding.comparison.agrees()) {
    (true, true) => "the schedule agrees"
    (true, false) => "the schedule differs in {hours}"
    (false, true) => "no schedule, and nothing is due"
    (false, false) => "no schedule, but power is due in {hours}"
  }
}

fn cause(explanation: Explanation, clock: ClockTable) -> Text {
  match explanation {
    :trade(id, :omitted) => "an omitted trade: they have left out trade {id}"
    :trade(id, :shifted(shift)) => "a shifted hour: they have trade {id} one hour {shift.name}"
    :schedule(span, shift) => {
      first = clock.local(span.start).text()
      last = clock.local(span.end - 1).text()
      "a shifted hour: from {first} to {last} they have everything one hour {shift.name}"
    }
    :moved(span, shift) => {
      first = clock.local(span.start).text()
      hours = if span.size() == 1 { first } else { "{first} to {clock.local(span.end - 1).text()}" }
      "a shifted hour: they have moved all of {hours} one hour {shift.name}"
    }
  }
}

pub fn describe(finding: Finding, clock: ClockTable) -> Text {
  var text = "{finding.counterparty}: {headline(finding)}\n"
  if finding.comparison.agrees() { return text }
  for line in run_table(finding.comparison, clock).lines() { text.add("  {line}\n") }
  for index, explanation in finding.explanations {
    text.add("  {if index == 0 { "Explained" } else { "Or" }} by {cause(explanation, clock)}.\n")
  }

  if finding.explanations.is_empty() {
    text.add("  No shifted hour or single omitted trade explains this.\n")
  }

  text
}
