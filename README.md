# Power Delivery Hour Reconciler

A power trader buys and sells by the quarter, month, day and hour, and each counterparty sends a schedule of what it expects in each hour. `powerhours` finds where those schedules disagree with the trader's own book, and suggests why. It knows that a day has 23 or 25 hours when the clocks change.

Below, "we" are the trader, and "they" are a counterparty. Our *net* with them in an hour is what we buy from them, less what we sell to them.

## Checking schedules

You need Stet, glibc and a C compiler. Build the program, and go to the example's folder:

    stet build -o tmp/powerhours
    cd example

If you move the program, keep the folder `powerhours.foreign` beside it. This command compares five trades with two counterparties' schedules, on the day when the clocks go back:

    ../tmp/powerhours check trades.csv schedules.csv --clock clock.csv --peak peak.csv --period 2027-10-31

```
Nordkraft: the schedule differs in 2 hours
  first hour         last hour          hours  our kWh  their kWh  each hour
  2027-10-31 02:00A  2027-10-31 02:00A      1    10000       8500      -1500
  2027-10-31 02:00B  2027-10-31 02:00B      1     8500      10000      +1500
  Explained by a shifted hour: they have trade H1 one hour early.
  Or by a shifted hour: from 2027-10-31 02:00A to 2027-10-31 02:00B they have everything one hour early.
Stadtwerke: the schedule differs in 25 hours
  first hour        last hour         hours  our kWh  their kWh  each hour
  2027-10-31 00:00  2027-10-31 08:00     10   -45010     -40000       +501
  2027-10-31 09:00  2027-10-31 23:00     15   -67500     -60000       +500
  Explained by an omitted trade: they have left out trade D1.
```

Each line of a table is a *run* of consecutive hours in which their quantity minus ours is the same. That amount is shown under "each hour". The hour at 02:00 comes twice on this day, so the first is `02:00A` and the second is `02:00B`.

Below the table, `check` lists every single mistake that would explain all of the differences. It looks for just these four:

- They have left out one of our trades.
- They have one of our trades an hour early or late.
- They have everything an hour early or late for some time, so that each hour has its neighbor's quantity. That's called a *shifted stretch*.
- They have taken out all that's due in one or more consecutive hours, and added it an hour away. That's called a *move*.

## Explaining several mistakes

If `check` has no explanation, try `explain`. It takes the same input, and names the fewest mistakes, up to three, that turn our net into their schedule:

    ../tmp/powerhours explain explain/trades.csv explain/schedules.csv --clock clock.csv

```
Nordkraft: the schedule differs in 2 hours
  Explained by 2 mistakes: they have left out trade H1; they have trade H2 twice.
Stadtwerke: the schedule differs in 3 hours
  No explanation fits all of these hours.
  2027-10-05: differs in 2 hours
    Explained by 1 mistake: they have left out trade B2.
  2027-10-06: differs in 1 hour
    No explanation fits all of these hours.
```

Here a mistake is one of our trades that they have left out, booked twice, put on the wrong side, or put one hour early or late. Each is about a different trade. A shifted stretch or a move that `check` names counts as one mistake too, but never combines with others.

`explain` prints three explanations at most, and then `Others fit too.` if more fit. If none fits, it tries each day that differs by itself, unless `--period` is a day, a block or an hour. Someone whose schedule agrees, or who has none, gets just the first line.

## The commands

| Command | What it prints |
|-|-|
| `check TRADES SCHEDULES...` | Where each schedule differs, and any one mistake that explains it |
| `explain TRADES SCHEDULES...` | Up to three mistakes that together explain each schedule |
| `hours TRADES` | Each trade's quantity in each of its hours, as CSV |
| `net TRADES` | The hourly net with each counterparty, in the form of a schedule |
| `position TRADES` | The hourly net of all trades |

Every command needs `--clock`, and also `--peak` if a trade is peak or offpeak. `check` and `explain` compare every hour, unless you give them a `--period`.

The exit code is 0 if all is well, 1 if a schedule differs, and 2 if the input is refused. `check` and `explain` refuse the same input. They also refuse if there's nothing to compare, as when `--period` has a mistyped year: no trade has any of the compared hours, and no schedule has a row in them.

## Periods

A trade's period and `--period` are written in the same five ways.

| Period | Example |
|-|-|
| A quarter | `2027-Q4` |
| A month | `2027-10` |
| A day | `2027-10-31` |
| A block of hours within one day | `2027-10-05 08:00-12:00` |
| An hour, named by its local start | `2027-10-31 14:00` |

On the command line, put quotes around a block or an hour. A schedule's row always names a single hour.

A block runs from one whole local hour up to a later one, or up to `24:00`. So `08:00-12:00` has the hours that begin at 08:00, 09:00, 10:00 and 11:00, and `22:00-06:00` has to be two trades. Across a clock change, a block has the hours that really pass: `00:00-06:00` has five in spring, and seven in autumn.

On the two days when the clocks change, a plain `02:00` is refused, even as a block's start or end. In autumn, add the mark A or B, as in `02:00B` or `00:00-02:00A`. In spring there's no such time, so write `03:00`.

## The files

All files are CSV in UTF-8, with commas and a header. example/ has one of each kind.

| File | Columns |
|-|-|
| Trades | `id`, `counterparty`, `side` (buy or sell, as we see it), `period`, `load` (base, peak or offpeak), `kwh` (the trade's total) |
| Schedules | `counterparty`, `hour`, `kwh` (positive if we receive the power, negative if we deliver it) |
| Peak hours | `days` (such as `Sat` or `Mon-Fri`), `from`, `to` (whole local hours, up to `24:00`) |
| Clock changes | `utc` (when the clocks change), `offset` (from UTC, afterward) |

A trade's total is spread evenly over its hours, in whole kilowatt-hours. A base trade has all the hours of its period, a peak trade has those that are in any row of the peak hours, and an offpeak trade has the rest. An hour that a schedule doesn't list counts as 0. Only the days between the clock table's first and last change can be used.

Names and ids are compared, ordered and printed in Unicode's composed form (NFC). So it doesn't matter whether `ü` is one character, or `u` and a combining mark.

## Limits

An explanation says what would give their schedule, and not what they did.

- It may fit by coincidence. That's likelier with round quantities, many trades in an hour, or few compared hours.
- A trade that only they have booked is never named. Both `check` and `explain` may blame one of our trades instead, if it's the opposite of theirs.
- A counterparty with no schedule is compared with zero, so `check` may say that it left out its only trade.
- Four or more mistakes aren't looked for, though they may show up day by day.
- Hours outside `--period` never rule an explanation out, since schedules are often sent a day at a time. So if only the period's first hour is missing, a base trade that begins there may be named as late, even though the schedule has it on time outside the period.
- A flat load that's late for all of `--period` isn't explained as a shift if its trade began earlier, even if there's only one. If it's two or three trades that begin with the period, `explain` names them.

Some wrong files can't be told from right ones.

- A clock table that gives local times, or the offset before each change, is believed.
- A file that's cut off inside its last number is believed.

Some right files are refused, because they look as if rows have been lost.

- Each clock change must come at most 366 days (8,784 hours) after the one above it, by `utc`. Otherwise every command refuses the table and names the later row's line, even if nothing is delivered in the gap. So a true pause in summer time of more than 366 days is refused too.
- No cell may hold both a line break and a comma, in any file or column, the header included. That's what two stray quotes, such as ditto marks (`"`), make of the rows between them. The refusal names the line on which the cell's row begins.
- A row or a header that runs over several lines is refused if two of them each have enough commas to be a row. For a header with no row on a single line below it, "enough" is what the required columns need. Any other note with just a line break or just a comma is fine.

NOTES.md has the finer rules.

## What is proved, and what is only tested

What's called proved here holds for every input, and Stet's compiler checks that. The proofs start once a file's text has been read as rows, dates and times, and stop before the answer is put into words. Reading and printing are only tested. The proofs take the clock table as true, and don't rule out a crash or an endless loop.

These are **proved** of hours:
- A clock table is never used if two neighboring changes are more than 366 days apart.
- A day, month or quarter has exactly the hours that the clock table gives those dates. A day has from 23 to 25.
- A block has exactly the hours from its start up to its end, and a block trade delivers nothing outside them.
- A repeated hour with no mark is refused, even as a block's start or end. So is a skipped hour, a mark on an hour that isn't repeated, a day that the clock table doesn't cover, and a block that doesn't end after it starts. Any other period is accepted.
- A base trade gets all of its period's hours. A peak trade gets those whose local weekday and hour are in a row of the peak hours, and an offpeak trade gets the rest.
- A trade's hourly quantities add up exactly to its total, and each is less than 1 kWh from an even share.

These are **proved** of each row that's accepted:
- A trade's row adds one trade, with that row's id, counterparty, side and total, and the hours of its period and load.
- A schedule's row fills just its own hour for its own counterparty, and never replaces another row.
- A row's counterparty, and a trade's id, are taken in Unicode's composed form.

These are **proved** of both `check` and `explain`:
- Everyone who has a trade or a schedule is reported once, in order of name, and nobody else is.
- Each one's schedule is compared with the hourly sum of all of their trades, and of nobody else's. A missing schedule counts as 0 in every hour.
- No report is written unless a trade has one of the compared hours, or a schedule has a row in them. "Nothing to compare" is only said if neither has.
- If the report is written, every file of schedules has been read. The exit code is then 0 if no compared hour differs, and otherwise 1. So it's 1 if power is due with someone who has no schedule.

These are **proved** of `check`:
- Each compared hour that differs is in exactly one run, with the right difference, and no other hour is in any. The runs are in order, and no two could have been one.
- When a schedule differs, a trade is named as omitted, early or late exactly when that mistake turns our net into their schedule in every compared hour.
- Where "they have everything one hour early" or late, each of those hours has our quantity from the hour next to it, and all other compared hours agree. An hour whose neighbor is outside `--period` may have 0 instead. This is said exactly when the differences meet the rule for a shifted stretch in NOTES.md.
- "They have moved all of" some hours is said exactly when moving all that's due in them by an hour turns our net into their schedule in every compared hour, unless that's already named as a shifted stretch. Those hours begin and end with a delivery, and lie within `--period` both before and after the move.

These are **proved** of `explain`:
- It looks for explanations exactly when there is a schedule, and it differs. The rest of this list is about that case.
- Each explanation is one, two or three mistakes about different trades with that counterparty, which turn our net into their schedule in every compared hour. Or else it's a shifted stretch or a move that `check` names for those hours.
- If any such explanation fits, one is given, and none that fits has fewer mistakes.
- Days are listed exactly when none fits and `--period` is absent or longer than 25 hours. Each listed day differs, and the two rules above hold for that day by itself.
- The headings are in order and share no day. Each differing hour falls under one of them, and each heading counts the hours that differ on its days.

One rule is **checked on every call**: a date or time from glibc's `strptime` and `timegm` is only used if it writes back as the same text. The C code runs in a sandbox. An overflow would stop the program, and never give a wrong number.

These are **only tested**:
- The CSV files, the clock table and the peak hours are read correctly, and a period's text stands for the right dates and times.
- The German table is refused if rows are dropped from its middle.
- Every row of every file is taken in, even with stray quotes. Valid rows are accepted, and the other refusals here and in NOTES.md are made.
- What's in the files and `--period` reach the comparison, and no explanation is listed twice.
- `explain` prints the right ones of several explanations in the right order, and adds `Others fit too.` when it should. Consecutive days with the same lines share a heading.
- The limit of 10^18 kWh prevents overflow.
- A refusal or lost output stops the command, with its own exit code.
- All that's printed is right, including a run's totals and how `net` groups the trades.

test/reference.py compares all that the five commands print with an independent model, with and without `--period`. For all but `explain`, it uses a book of 10,000 trades (300 for `hours`), and 3,000 small ones with random mistakes around the short day, the long day and an ordinary one. For `explain`, it uses 900 small books with up to five mistakes each, and the model tries every set of one, two and three. It also expands every block of those three days, and runs `check` and `explain` on 300 small books of blocks, and on books that have nothing, or just one hour, in the compared day.

To run the proofs and the tests, use `stet prove` and `stet test --scripts`.

## Speed

Checking 200,000 trades against three years of schedules for four counterparties takes about a second and 65 MB.

`explain` takes at most about two seconds on a year with 20,000 trades for one counterparty, up to 100 of them in any hour, even if they're alike or nothing fits. A quarter with 2,000 takes well under one. Both have to stay under ten seconds, which test/explain_speed.py checks. When nothing fits, the time grows with a counterparty's trades in the compared hours, times those in or next to the first hour that differs.
