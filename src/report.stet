// Words a finding, and what explains it, for the trader.
import unicode
import ./calendar
import ./clock_table { ClockTable, Span }
import ./diagnoses { DayGroup, Diagnosis, Verdict }
import ./explanations { Explanation }
import ./findings { Finding }
import ./hour_names
import ./mistakes { Mistake }
import ./profile { Profile }
import ./runs { Comparison }
import ./trade { Trade }

fn total(profile: Profile, span: Span) -> Int {
  var kwh = 0
  for hour in span.start..span.end { kwh += profile.at(hour) }
  kwh
}

fn run_table(comparison: Comparison, clock: ClockTable) -> Text {
  var lines: List<List<Text>> = [
    ["first hour", "last hour", "hours", "our kWh", "their kWh", "each hour"],
  ]

  for run in comparison.runs {
    lines.push([
      hour_names.write(run.span.start, clock),
      hour_names.write(run.span.end - 1, clock),
      "{run.span.size()}",
      "{total(comparison.ours, run.span)}",
      "{total(comparison.theirs, run.span)}",
      if run.gap > 0 { "+{run.gap}" } else { "{run.gap}" },
    ])
  }

  unicode.format_table(lines, [:left, :left, :right, :right, :right, :right])
}

// `with_noun` would write "2,208 hours", but no number in a report has commas.
fn hour_count(count: Int) -> Text {
  if count == 1 { "1 hour" } else { "{count} hours" }
}

fn headline(finding: Finding) -> Text {
  hours = hour_count(finding.comparison.differing_hours())
  match (finding.has_schedule, finding.comparison.agrees()) {
    (true, true) => "the schedule agrees"
    (true, false) => "the schedule differs in {hours}"
    (false, true) => "no schedule, and nothing is due"
    (false, false) => "no schedule, but power is due in {hours}"
  }
}

fn mistake_wording(mistake: Mistake, trades: [Trade]) -> Text {
  claim result.contains(trades[mistake.row].id)

  id = trades[mistake.row].id
  match mistake.slip {
    :omitted => "they have left out trade {id}"
    :doubled => "they have trade {id} twice"
    :reversed => "they have trade {id} on the wrong side"
    :shifted(shift) => "they have trade {id} one hour {shift.name}"
  }
}

// As in "08:00 to 11:00", with their dates, or just the one hour.
fn span_wording(span: Span, clock: ClockTable) -> Text {
  first = hour_names.write(span.start, clock)
  if span.size() == 1 { first } else { "{first} to {hour_names.write(span.end - 1, clock)}" }
}

fn wording(explanation: Explanation, trades: [Trade], clock: ClockTable) -> Text {
  match explanation {
    :mistakes(made) => made.map(mistake => mistake_wording(mistake, trades)).join("; ")
    :shifted_stretch(span, shift) =>
      "from {span_wording(span, clock)} they have everything one hour {shift.name}"
    :move(span, shift) => "they have moved all of {span_wording(span, clock)} one hour {shift.name}"
  }
}

fn explanation_line(index: Int, kind: Str, words: Str) -> Text {
  "{if index == 0 { "Explained" } else { "Or" }} by {kind}: {words}."
}

pub fn for_check(finding: Finding, explanations: [Explanation], clock: ClockTable) -> Text {
  var text = "{finding.counterparty}: {headline(finding)}\n"
  if finding.comparison.agrees() { return text }
  for line in run_table(finding.comparison, clock).lines() { text.add("  {line}\n") }
  for index, explanation in explanations {
    is_omission = explanation is :mistakes([only]) and only.slip is :omitted
    kind = if is_omission { "an omitted trade" } else { "a shifted hour" }
    text.add("  {explanation_line(index, kind, wording(explanation, finding.trades, clock))}\n")
  }

  if explanations.is_empty() {
    text.add("  No shifted hour or single omitted trade explains this.\n")
  }

  text
}

fn verdict_lines(verdict: Verdict, trades: [Trade], clock: ClockTable) -> List<Text> {
  if verdict.explanations.is_empty() { return ["No explanation fits all of these hours."] }

  var lines = List<Text>()
  for index, explanation in verdict.explanations {
    count = if explanation is :mistakes(made) { made.size } else { 1 }
    words = wording(explanation, trades, clock)
    lines.push(explanation_line(index, count.with_noun("mistake"), words))
  }

  if verdict.has_others { lines.push("Others fit too.") }
  lines
}

fn heading(group: DayGroup) -> Text {
  first = "{calendar.date(group.first)}"
  days = if group.first == group.last { first } else { "{first} to {calendar.date(group.last)}" }
  "{days}: differs in {hour_count(group.differing_hours)}"
}

pub fn for_explain(finding: Finding, diagnosis: Diagnosis?, clock: ClockTable) -> Text {
  var text = "{finding.counterparty}: {headline(finding)}\n"
  some(Diagnosis { verdict, days }) = diagnosis else return text
  for line in verdict_lines(verdict, finding.trades, clock) { text.add("  {line}\n") }
  for group in days {
    text.add("  {heading(group)}\n")
    for line in verdict_lines(group.verdict, finding.trades, clock) { text.add("    {line}\n") }
  }

  text
}
