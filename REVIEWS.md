# Reviews

## 2027-01-07, at 0526239

**No bug found.**

### What was tried, on the built program
- **Periods:** blocks at each edge of the short and the long day, with and without marks; `24:00`; leap days; the clock table's first and last days; malformed and very long periods; peak hours on the repeated hour.
- **Clock tables:** every run of rows dropped from the example's middle, rows reversed or repeated, and a zone that changes at midnight.
- **Files:** a byte order mark, CRLF and lone CR, Latin-1 and UTF-16, stray quotes, thousands separators, repeated headers and columns, odd names, empty and cut files, the same schedule twice, `net` piped into `check`, and a full disk.
- **`net` and `explain`:** 1,200 random books of days, blocks and hours, with alike trades and up to five planted mistakes, against a new model that tries every set of up to three. That covered the order of lines, the headings, and a block or a month as `--period`. The model took stretches and moves from `check`. All matched.
- **Size:** `check` took 0.9 s on 200,000 blocks. `explain` took at most 1.2 s at its limit of 2,000 trades. 10^18 kWh on the wrong side didn't overflow.

### For the owner to decide
None of these is counted as a bug, but each could hurt a user.

1. **`explain` is slow on a year's book, even if just one hour differs.** With 20,000 blocks over 2027 for one counterparty, and one hour off by 1 kWh, it took 87 s to say that nothing fits. `check` took 0.1 s, and `explain --period 2027-10` took 0.5 s. README.md warns that the time grows with the square, and the book is ten times the agreed limit. Is that limit enough?
2. **A trade that only they have booked can be blamed on one of ours, by `check` too.** We have `A,N,sell,2027-10-05 08:00-12:00,base,4000`. They have A, and a purchase of the same block that we forgot to book. Both commands say "they have left out trade A". README.md warns of this only for `explain`, and NOTES.md says that such a trade gets no explanation. On days of 30 blocks with round quantities, `explain` blamed our trades for it in 8 of 100 tries. Should the report say that it may be a coincidence?
3. **A clock table that's filled in wrongly is believed.** If `offset` holds the offset before each change, 2027-10-31 has 23 hours. If `utc` holds local times, the repeated hour is 04:00, and a plain `02:00` is accepted. `net` exits with 0 both times. Should a table that doesn't follow the German rule get a warning?
4. **A file that's cut inside its last number is believed.** A last row that ends in `base,10`, with no line break, is a trade of 10 kWh. CSV allows that, so refusing it would also refuse some whole files.
5. **A counterparty with no schedule is told that it left out a trade.** `check` on one counterparty's file says "they have left out trade Z" under another's "no schedule" line, if Z is that one's only trade, and exits with 1. So one counterparty can't be checked alone with the whole book. Should there be a way?
6. **Two lines of NOTES.md say more than the program does.**
   - "Extra columns are ignored", but a file with two extra columns both named `note` is refused.
   - A flat load of several trades that's late for all of `--period` "isn't explained". That's so in `check`. `explain` names two such trades as late, as its ticket asks.

## 2027-01-07, a second review, at df43f1e

**No bug found.** This one looked where the review above didn't.

### What was tried, on the built program
- **Dates and peak hours:** every day, month and quarter from 1981 to 2101, with random peak hours, against the time zone database for Berlin. The same for some years of five other zones, south of the equator or changing at midnight too. All 7.9 million rows of `hours` matched, and `check` agreed with each `net`. The years 0000 and 9999 didn't panic.
- **The C code's process:** a million schedule rows took 2 s, 5 s on one core, and 14 s with eight runs at once. A pause of 15 s did no harm. With that process killed, or its folder missing, nothing was printed on standard output, and the exit code was 101 or 2. A German locale, a zone with leap seconds, an empty environment and a link to the program changed nothing that I could see.
- **The command line:** options before, between and after the files, or on both sides of the command; an empty or unquoted `--period`; swapped files; a folder, a slow pipe and a Latin-1 file name; closed standard streams.
- **Cells:** numbers such as `1_000`, `1.000` and `0x10`; names that look like formulas; columns that differ only in case or spaces; line numbers after blank lines and cells of several lines; 16,000 columns. Of 4,000 runs with a damaged file, none panicked, and each refusal named a file and printed no report.
- **`explain` at its limit:** 45 runs on books meant to slow its search, with buys and sells that cancel, round quantities, trades on both sides of midnight, and the long day. None took over 1 s.
- **The gaps that NOTES.md names:** a holiday, another way of rounding, a move across midnight, and a flat long day of 24 hours. Each did as NOTES.md says.

### For the owner to decide
None of these is counted as a bug, but each could hurt a user.

1. **A `--period` with nothing in it passes.** In example/, `check` with `--period 2026-10-31`, a slip for 2027, says "the schedule agrees" of both counterparties and exits with 0. No trade and no schedule's row is in that day, and both schedules differ on the day that was meant. Should it say that there was nothing to compare?
2. **Two ditto marks in an extra column hide a trade.** Take three purchases for one hour, of 100, 200 and 400 kWh, whose `note` cells are `spot`, `"` and `"`. `net` gives 300 kWh and exits with 0. That's valid CSV, in which the third row is part of the second one's note, so it takes a file that was typed by hand. Should a cell with a line break get a warning?
3. **Names that look the same can be two counterparties.** `München` with `ü` as one character, and with `u` and a combining mark, are netted apart: a purchase of 1,000 and a sale of 400 stay two rows in `net`, which exits with 0. `check` then reports München twice, and says that a right schedule of 600 differs. NOTES.md asks for an exact match, but warns only of a no-break space. Should such names be taken as one, or refused?
4. **A day that's an hour late may get no explanation, even with just one trade.** We have `Q,N,buy,2027-Q4,base,22090000`, and their schedule runs from 2027-10-05 01:00 to 2027-10-06 00:00. With `--period 2027-10-05`, neither command explains the missing first hour. The same slip on 1 October, where the trade begins, is named by `check`. That follows the rules, but NOTES.md gives this gap only for "several trades". Is it wanted for one?
