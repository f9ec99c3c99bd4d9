# Notes

## Rules that must always hold
1. A trade's hourly quantities add up exactly to its total, in whole kilowatt-hours. A block trade delivers nothing before its start, or from its end on.
2. A day has 23 delivery hours when the clocks go forward, 25 when they go back, and otherwise 24.
3. An hour is never guessed. A repeated hour with no mark is refused, and so is a skipped hour or a day that the clock table doesn't cover. That goes for a block's start and end too.
4. No answer comes from a clock table in which two neighboring changes are more than 366 days (8,784 hours) apart, by `utc`. The German table is refused if any rows are dropped from its middle, so it never gives a clock-change day 24 hours.
5. In each hour, our net with a counterparty is what we buy from them less what we sell to them.
6. Every hour in which a schedule disagrees is reported once, and no other hour is. When `explain` lists days, each such hour is counted under exactly one heading.
7. An explanation is only given if it accounts for every difference exactly. Making its mistakes in our trades gives their schedule in every hour that it speaks of: all compared hours, or its heading's days.
8. No explanation has fewer mistakes than those that `explain` prints for the same hours (under a heading, for any one of its days), and `explain` never says that none fits when one does.
9. `check` and `explain` never exit with 0 when there was nothing to compare.
10. Stray quotes never make a row vanish: it's counted, or its file is refused.
11. Which of two equal Unicode spellings a name has never changes an answer.

## Other rules
These are the ones that neither SPEC.md nor README.md gives.

### Running
- An option that's given twice is refused.
- Nothing is printed on standard output if any input is refused. Only the first fault is named, and "nothing to compare" comes after any other.
- If the output can't be written, as on a full disk, the exit code is 101. If a pipe is closed, as by `head`, it's 141.

### Files
- Extra columns are ignored, even if their names repeat. A column that's read is refused if it comes twice.
- In a cell, a line break is a line feed or a carriage return.
- Apart from their Unicode spelling, and plain spaces and tabs around them, names and ids must match exactly. So another case or a no-break space makes another name. They can't be blank or hold control characters.
- Each change in the clock table must be on the hour, move the clock by exactly one hour, and come at least two days after the one before. A row that breaks one of these rules is refused for that, even if it's also more than 366 days after the one before.
- A trade is refused if its id was already used, its total is 0, or it has no hours, as with peak load on a Sunday.
- A schedule that lists an hour twice is refused, even across files. Rows outside `--period` aren't compared, but must still be valid.
- The trades together, and the schedules together, may not exceed 10^18 kWh, so that no sum overflows.

### Hours
- Dates and times need all their digits, so `2027-1-5` and `2027-01-05 8:00-12:00` are refused.
- `24:00` is the end of a block's own day, and takes no mark. The clock table needn't cover the next day, and it doesn't matter if that day's `00:00` is skipped or repeated.
- A trade's earliest hours get its odd kilowatt-hours, one each. A counterparty that rounds another way shows differences of 1 kWh.
- A public holiday counts as the weekday that it falls on.

### Comparing
- A row of 0 kWh is something to compare, and so are trades that cancel, and an hour in which a trade's share is 0. If any counterparty has something, all are reported.
- A schedule from someone with whom we have no trades is compared with zero.
- Swapping `02:00A` and `02:00B` may count as two mistakes, and so does ignoring summer time in two years.
- A shifted stretch runs from the first difference to the last, and must have at least two differing hours. So a flat long day that has only 24 hours isn't explained as one.
- Unless a shifted stretch's total matches ours, each edge that drops or doubles power must be at most one hour from a clock change, or exactly at an end of `--period`. In Germany, that's where 02:00A, 02:00B or 03:00 begins in autumn, and 01:00, 03:00 or 04:00 in spring. A flat load looks the same when it's shifted, so such an edge may lie outside the differing hours, as far out as our net stays flat.
- `explain` orders mistakes by their trade's row, and then as left out, twice, on the wrong side, early and late. It orders lines by their first mistake, then their second, then their third. Shifted stretches and moves come last, in `check`'s order.
- When `explain` lists days, each gets the lines that it would get as `--period`. So a move across midnight isn't named under a heading, even one that has both days, and a shifted stretch may drop or double power at midnight.
- Consecutive calendar days with the same lines share a heading, and a day that agrees ends such a group.
