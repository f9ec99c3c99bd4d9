# Notes

## Open questions about the spec
- May a row be refused although none of its cells has both a line break and a comma? The ticket accepts a note with only one of the two, but rule 14 says that stray quotes never hide a row. They clash when one cell takes just the line break, and another a whole row's commas. Under the header `a,b,counterparty,hour,kwh,c,d,e`, the lines `x,x,N,2027-10-05 08:00,5,",","` and `",",N,2027-10-05 09:00,7,x,x,"` are one valid row. Rule 14 is kept, so such a row is refused, as README.md says. The price is that a true note of two lines is refused if other notes on both sides of it have that many commas.

## Rules that must always hold
1. A trade's hourly quantities add up exactly to its total, in whole kilowatt-hours.
2. A day has 23 delivery hours when the clocks go forward, 25 when they go back, and otherwise 24.
3. An hour is never guessed. A repeated hour with no mark is refused, and so is a skipped hour or a day that the clock table doesn't cover. That goes for a block's start and end too.
4. In each hour, our net with a counterparty is what we buy from them less what we sell to them.
5. Every hour in which a schedule disagrees is reported once, and no other hour is.
6. An explanation is only given if it accounts for every difference exactly.
7. No answer comes from a clock table in which two neighboring changes are more than 366 days (8,784 hours) apart, by `utc`.
8. The German clock table is refused if any rows are dropped from its middle, so it never gives a clock-change day 24 hours.
9. Making the mistakes of any line that `explain` prints, in our trades, gives exactly their schedule in every hour that the line speaks of: all compared hours, or its heading's days.
10. No explanation with fewer mistakes fits those hours (under a heading, any one of its days), and `explain` never says that none fits when one does.
11. When `explain` lists days, each differing hour is counted under exactly one heading.
12. A block trade delivers its whole total, and nothing before its start or from its end on.
13. `check` and `explain` never exit with 0 when there was nothing to compare.
14. Stray quotes never make a row vanish: it's counted, or its file is refused.
15. Which of two equal Unicode spellings a name has never changes an answer.

## Other rules
- Each change in the clock table must be on the hour, move the clock by exactly one hour, and come at least two days after the one before. A row that breaks one of these rules is refused for that, even if it's also more than 366 days after the one before.
- An option that's given twice is refused.
- A mark on an hour that isn't repeated is refused.
- Dates and times need all their digits, so `2027-1-5` and `2027-01-05 8:00-12:00` are refused.
- A block is a period within one day, in a trade or as `--period`, but never in a schedule's row. It has every real hour from its start up to its end, which must be later. Both are whole local hours, and may have a mark, so `02:00A-02:00B` is one hour.
- `24:00` is the end of a block's own day, and takes no mark. The clock table needn't cover the next day, and it doesn't matter if that day's `00:00` is skipped or repeated.
- A trade is refused if its id was already used, its total is 0, or it has no hours, as with peak load on a Sunday.
- A trade's earliest hours get its odd kilowatt-hours, one each. A counterparty that rounds another way shows differences of 1 kWh.
- A public holiday counts as the weekday that it falls on.
- A schedule that lists an hour twice is refused, even across files. Rows outside `--period` aren't compared, but must still be valid.
- The trades together, and the schedules together, may not exceed 10^18 kWh, so that no sum overflows.
- Counterparties and ids are compared, printed and ordered in Unicode's composed form (NFC), so a second spelling of an id is already used. Otherwise names must match exactly, apart from plain spaces and tabs around them, so another case or a no-break space makes another name. They can't be blank or hold control characters.
- Extra columns are ignored, even if their names repeat. A column that's read is refused if it comes twice.
- There's nothing to compare if no trade has any of the compared hours, and no schedule has a row in them. A row of 0 kWh is something, and so are trades that cancel, and an hour in which a trade's share is 0. Any other refusal comes first. If any counterparty has something, all are reported.
- In a cell, a line break is a line feed or a carriage return.
- A counterparty that has trades but no schedule is compared with zero, and so is one that has a schedule but no trades.
- An omitted trade is one of ours that their schedule leaves out. A trade that only they have booked shows as differences with no explanation.
- A shifted hour is one of three things, an hour early or late: one trade; a *shifted stretch*, in which each hour from the first difference to the last has its neighbor's quantity; or a *move*, in which all that's due in one or more consecutive hours is taken out and added an hour away.
- One wrong hour shows a shift only of a single trade. So a flat load of several trades that's late for all of `--period` isn't explained, and nor is a flat long day that has only 24 hours.
- In `check`, one mistake must explain all of a counterparty's differences. Two mistakes in one schedule give their runs and no explanation. Swapping `02:00A` and `02:00B` may count as two, and so does ignoring summer time in two years.
- `check` lists every explanation that fits, as when two trades are alike. It never names a trade as booked twice or on the wrong side.
- A shifted stretch must have at least two differing hours. Unless its total matches ours, each edge that drops or doubles power must be at most one hour from a clock change, or exactly at an end of `--period`. In Germany, that's where 02:00A, 02:00B or 03:00 begins in autumn, and 01:00, 03:00 or 04:00 in spring.
- A flat load looks the same when it's shifted, so such an edge may lie outside the differing hours, as far out as our net stays flat.
- A move must land within `--period`. If it's also a shifted stretch, as when nothing is due on either side, it's named just as that.
- `explain` takes `check`'s input, with the same refusals and exit codes, and prints `check`'s first line for each counterparty. One that agrees, or has no schedule, gets nothing more.
- In `explain`, an explanation is one, two or three mistakes, each about a different trade: left out, twice, on the wrong side, one hour early or one hour late. A shifted stretch or a move is one exactly when `check` names it. It counts as one mistake, and never combines with others.
- Only the explanations with the fewest mistakes count. Mistakes are ordered by their trade's row and then as listed above, and lines by their first mistake, then their second, then their third. Stretches and moves come last, in `check`'s order. Three lines are printed at most, and then `Others fit too.` if more fit.
- When none fits, each local day that differs gets the lines that it would get as `--period`, unless `--period` is a day, a block or an hour. Consecutive calendar days with the same lines share a heading, and a day that agrees ends such a group.
- Each listed day is judged alone. So a move across midnight isn't named under a heading, even one that has both days, and a shifted stretch may drop or double power at midnight, as at any end of `--period`.
- `explain` takes under ten seconds for a quarter with 2,000 trades for one counterparty, or a year with 20,000, up to 100 of them in any hour, even if they're alike or nothing fits.
- If the output can't be written, as on a full disk, the exit code is 101. If a pipe is closed, as by `head`, it's 141.
- Nothing is printed on standard output if any input is refused. Only the first mistake is named.
