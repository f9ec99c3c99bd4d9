// Words a finding for the trader.
import unicode
import ./clock_table { ClockTable, Span }
import ./findings { Finding }
import ./profile { Profile }

fn total(profile: Profile, span: Span) -> Int {
  var kwh = 0
  for hour in span.start..span.end { kwh += profile.at(hour) }
  kwh
}

fn run_table(finding: Finding, clock: ClockTable) -> Text {
  var lines: List<List<Text>> = [
    ["first hour", "last hour", "hours", "our kWh", "their kWh", "each hour"],
  ]

  for run in finding.runs {
    lines.push([
      clock.local(run.span.start).text(),
      clock.local(run.span.end - 1).text(),
      "{run.span.size()}",
      "{total(finding.ours, run.span)}",
      "{total(finding.theirs, run.span)}",
      if run.gap > 0 { "+{run.gap}" } else { "{run.gap}" },
    ])
  }

  unicode.format_table(lines, [:left, :left, :right, :right, :right, :right])
}

fn headline(finding: Finding) -> Text {
  count = finding.runs.sum(run => run.span.size())
  hours = if count == 1 { "1 hour" } else { "{count} hours" }
  match (finding.has_schedule, finding.agrees()) {
    (true, true) => "the schedule agrees"
    (true, false) => "the schedule differs in {hours}"
    (false, true) => "no schedule, and nothing is due"
    (false, false) => "no schedule, but power is due in {hours}"
  }
}

pub fn describe(finding: Finding, clock: ClockTable) -> Text {
  var text = "{finding.counterparty}: {headline(finding)}\n"
  if finding.agrees() { return text }
  for line in run_table(finding, clock).lines() { text.add("  {line}\n") }
  text
}
