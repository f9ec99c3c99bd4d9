# Power Delivery Hour Reconciler

`powerhours` expands electricity trades into delivery hours, including the short and long days at clock changes. It nets them, compares the net with each counterparty's schedule, and says when a shifted hour or one omitted trade explains the differences. Its `explain` command looks for up to three mistakes at once.

## Running it

It needs glibc and a C compiler. Keep the folder `powerhours.foreign` beside the program.

    stet build -o tmp/powerhours
    cd example
    ../tmp/powerhours check trades.csv schedules.csv --clock clock.csv --peak peak.csv --period 2027-10-31

```
Nordkraft: the schedule differs in 2 hours
  first hour         last hour          hours  our kWh  their kWh  each hour
  2027-10-31 02:00A  2027-10-31 02:00A      1    10000       8500      -1500
  2027-10-31 02:00B  2027-10-31 02:00B      1     8500      10000      +1500
  Explained by a shifted hour: they have trade H1 one hour early.
  Or by a shifted hour: from 2027-10-31 02:00A to 2027-10-31 02:00B they have everything one hour early.
Stadtwerke: the schedule differs in 25 hours
  first hour        last hour         hours  our kWh  their kWh  each hour
  2027-10-31 00:00  2027-10-31 08:00     10   -45010     -40000       +501
  2027-10-31 09:00  2027-10-31 23:00     15   -67500     -60000       +500
  Explained by an omitted trade: they have left out trade D1.
```

Each line of a table is a run: consecutive hours in which theirs minus ours is the same amount, shown under "each hour".

Below the table, `check` lists every single mistake that would explain all of the differences, so a schedule with two mistakes usually gets no explanation. An omitted trade is one of ours that their schedule leaves out. A shifted hour is one of three things, an hour early or late: one trade; a *shifted stretch*, in which each hour has its neighbor's quantity; or a *move*, in which all that's due in one or more consecutive hours is taken out and added an hour away.

| Command | What it prints |
|-|-|
| `check TRADES SCHEDULES...` | The report above. It compares every hour, or with `--period` just one quarter, month, day, block or hour |
| `explain TRADES SCHEDULES...` | The mistakes that would explain each schedule, as described below. It takes `--period` too |
| `hours TRADES` | Each trade's quantity in each of its hours, as CSV |
| `net TRADES` | The hourly net with each counterparty, in the form of a schedule |
| `position TRADES` | The hourly net of all trades |

With `--period`, an explanation speaks only of the compared hours. Hours outside it never rule one out, as schedules are often sent a day at a time, and one day's mistake needn't be in the next. So if only the period's first hour is missing, a base trade may be named as late, even though the schedule has it on time outside the period.

Every command needs `--clock`, and `--peak` if a trade is peak or offpeak. The exit code is 0 if all is well, 1 if a schedule differs, and 2 if the input is refused. `check` and `explain` also refuse if there's nothing to compare, as when `--period` has a mistyped year: no trade has any of the compared hours, and no schedule has a row in them.

## Explaining several mistakes

`explain` prints `check`'s first line for each counterparty. If a schedule differs, it then names the fewest mistakes that turn our net into that schedule in every compared hour:

```
Nordkraft: the schedule differs in 25 hours
  Explained by 2 mistakes: they have left out trade D1; they have trade H1 twice.
Stadtwerke: the schedule differs in 337 hours
  No explanation fits all of these hours.
  2027-10-01 to 2027-10-14: differs in 336 hours
    Explained by 1 mistake: they have left out trade M1.
  2027-10-20: differs in 1 hour
    No explanation fits all of these hours.
```

A mistake is one of our trades that they have left out, booked twice, put on the wrong side, or put one hour early or late. A shifted stretch or a move that `check` names counts as one mistake too, but never combines with others. Three lines are printed at most, and then `Others fit too.` if more fit. If none fits, each day that differs is tried by itself, unless `--period` is a day, a block or an hour.

- **An explanation has at most three mistakes,** each about a different trade. Four or more aren't looked for, though they may show up day by day.
- **An explanation may fit by coincidence.** It says what would give their schedule, and not what they did. That's likelier with round quantities, many trades in an hour, or few compared hours.

## The files

All are CSV in UTF-8, with commas and a header. example/ has one of each.

| File | Columns |
|-|-|
| Trades | `id`, `counterparty`, `side` (buy or sell, as we see it), `period`, `load` (base, peak or offpeak), `kwh` (the trade's total) |
| Schedules | `counterparty`, `hour`, `kwh` (positive if we receive the power, negative if we deliver it). An hour that isn't listed is 0 |
| Peak hours | `days` (such as `Sat` or `Mon-Fri`), `from`, `to` (whole local hours, up to `24:00`). An hour is peak if any row has it |
| Clock changes | `utc` (when the clocks change), `offset` (from UTC, afterward). Only the days between the first and the last change can be used |

Names and ids that are equal in Unicode's composed form (NFC) are the same, in all files, and are printed in that form. So it doesn't matter whether `ü` is one character, or `u` and a combining mark.

No cell may hold both a line break and a comma, in any file or column, the header included. That's what two stray quotes, such as ditto marks (`"`), make of the rows between them. The refusal names the line on which the cell's row begins. A quoted note with only one of the two is fine, except in a rare case that could hide a row too: a row that runs over several lines is refused if two of them each have enough commas for a whole row. So is such a header. If no row on a single line follows it, "enough" is what the required columns need.

Each clock change must come at most 366 days (8,784 hours) after the one above it, by `utc`. Otherwise rows may be missing, so every command refuses the table and names the later row's line, even if nothing is delivered in the gap. A true pause in summer time of more than 366 days looks the same, and is refused too.

A period is `2027-Q4`, `2027-10`, `2027-10-31`, a block or an hour. An hour is named by its local start, as in `2027-10-31 14:00`. When the clocks go back, `02:00A` is the first of the repeated hours and `02:00B` the second, and a plain `02:00` is refused.

A block is a day, a space, and a start and an end with a hyphen between them. This is one trade, of 1,000 kWh in each of the hours that begin at 08:00, 09:00, 10:00 and 11:00:

    B1,Nordkraft,buy,2027-10-05 08:00-12:00,base,4000

- The times are whole local hours. The end must be after the start, and may be `24:00`, so `22:00-06:00` has to be two trades.
- `--period` takes a block too, as in `--period '2027-10-05 08:00-12:00'`. A schedule's row doesn't.
- A block across a clock change has the hours that really pass: `00:00-06:00` has five in spring, and seven in autumn.
- On those two days, a block can't start or end at a plain `02:00`. In autumn, add the mark, as in `00:00-02:00A` or `02:00B-06:00`. In spring there's no such time, so write `03:00`.

## Limits

- A trade that only they have booked is never named. `check` and `explain` give no explanation, or blame our trades by coincidence, as when we have an opposite one.
- A counterparty with no schedule is compared with zero, so `check` may say that it left out its only trade.
- A flat load that's late for all of `--period` isn't explained as a shift if its trade began earlier, even if there's only one. If it's two or three trades that begin with the period, `explain` names them.
- A clock table that gives local times, or the offset before each change, is believed.
- A file that's cut off inside its last number is believed.

## How sure it is

The proofs start once a file's text has been read as rows, dates and times, and stop before the answer is put into words. Reading and printing are only tested. The proofs take the clock table as true, and don't rule out a crash or an endless loop.

**Proved** of hours:
- A clock table is never used if two neighboring changes are more than 366 days apart.
- A day, month or quarter has exactly the hours that the clock table gives those dates. A day has from 23 to 25.
- A block has exactly the hours from its start up to its end, and a block trade delivers nothing outside them.
- A repeated hour with no mark is refused, even as a block's start or end. So is a skipped hour, a mark on an hour that isn't repeated, a day that the clock table doesn't cover, and a block that doesn't end after it starts. Any other period is accepted.
- A base trade gets all of its period's hours. A peak trade gets those whose local weekday and hour are in a row of the peak hours, and an offpeak trade gets the rest.
- A trade's hourly quantities add up exactly to its total, and each is less than 1 kWh from an even share.

**Proved** of each row that's accepted:
- A trade's row adds one trade, with that row's id, counterparty, side and total, and the hours of its period and load.
- A schedule's row fills just its own hour for its own counterparty, and never replaces another row.
- A row's counterparty, and a trade's id, are taken in Unicode's composed form.

**Proved** of both `check` and `explain`:
- Everyone who has a trade or a schedule is reported once, in order of name, and nobody else is.
- Each one's schedule is compared with the hourly sum of all of their trades, and of nobody else's. A missing schedule counts as 0 in every hour.
- No report is written unless a trade has one of the compared hours, or a schedule has a row in them. "Nothing to compare" is only said if neither has.
- If the report is written, every file of schedules has been read. The exit code is then 0 if no compared hour differs, and otherwise 1. So it's 1 if power is due with someone who has no schedule.

**Proved** of `check`:
- Each compared hour that differs is in exactly one run, with the right difference, and no other hour is in any. The runs are in order, and no two could have been one.
- When a schedule differs, a trade is named as omitted, early or late exactly when that mistake turns our net into their schedule in every compared hour.
- Where "they have everything one hour early" or late, each of those hours has our quantity from the hour next to it, and all other compared hours agree. An hour whose neighbor is outside `--period` may have 0 instead. This is said exactly when the differences meet the rule for a shifted stretch in NOTES.md.
- "They have moved all of" some hours is said exactly when moving all that's due in them by an hour turns our net into their schedule in every compared hour, unless that's already named as a shifted stretch. Those hours begin and end with a delivery, and lie within `--period` both before and after the move.

**Proved** of `explain`, for a schedule that differs (someone who has no schedule gets no explanation, even if one would fit):
- Each explanation is one, two or three mistakes about different trades, which turn our net into their schedule in every compared hour. Or else it's a shifted stretch or a move that `check` names for those hours.
- If any such explanation fits, one is given, and none that fits has fewer mistakes.
- Days are listed exactly when none fits and `--period` is absent or longer than 25 hours. Each listed day differs, and the two rules above hold for that day by itself.
- The headings are in order and share no day. Each differing hour falls under one of them, and each heading counts the hours that differ on its days.

**Checked on every call:** a date or time from glibc's `strptime` and `timegm` is only used if it writes back as the same text. The C code runs in a sandbox. An overflow would stop the program, and never give a wrong number.

**Only tested:**
- reading CSV, the clock table and the peak hours, and which dates and times a period's text stands for
- that the German table is refused if rows are dropped from its middle
- that every row of every file is taken in, even with stray quotes, that valid rows are accepted, and the other refusals in NOTES.md
- that what's in the files and `--period` reach the comparison, and that no explanation is listed twice
- that `explain` is handed the right counterparty's trades, which of several explanations it prints and in what order, when it adds `Others fit too.`, and that days with the same lines always share a heading
- that the limit of 10^18 kWh prevents overflow
- that a refusal or lost output stops the command, with its own exit code
- all that's printed, including a run's totals and how `net` groups the trades

test/reference.py compares all that the five commands print with an independent model, with and without `--period`. For all but `explain`, it uses a book of 10,000 trades (300 for `hours`), and 3,000 small ones with random mistakes around the short day, the long day and an ordinary one. For `explain`, it uses 900 small books with up to five mistakes each, and the model tries every set of one, two and three. It also expands every block of those three days, and runs `check` and `explain` on 300 small books of blocks, and on books that have nothing, or just one hour, in the compared day.

Checking 200,000 trades against three years of schedules for four counterparties took 1.3 seconds and 61 MB.

`explain` takes at most about two seconds on a year with 20,000 trades for one counterparty, up to 100 of them in any hour, even if they're alike or nothing fits. A quarter with 2,000 takes well under one. test/explain_speed.py holds both to ten. When nothing fits, the time grows with a counterparty's trades in the compared hours, times those in or next to the first hour that differs.
