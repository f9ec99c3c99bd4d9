# Reviews

## 2027-01-07, at 0526239

**No bug found.**

### What was tried, on the built program
- **Periods:** blocks at each edge of the short and the long day, with and without marks; `24:00`; leap days; the clock table's first and last days; malformed and very long periods; peak hours on the repeated hour.
- **Clock tables:** every run of rows dropped from the example's middle, rows reversed or repeated, and a zone that changes at midnight.
- **Files:** a byte order mark, CRLF and lone CR, Latin-1 and UTF-16, stray quotes, thousands separators, repeated headers and columns, odd names, empty and cut files, the same schedule twice, `net` piped into `check`, and a full disk.
- **`net` and `explain`:** 1,200 random books of days, blocks and hours, with alike trades and up to five planted mistakes, against a new model that tries every set of up to three. That covered the order of lines, the headings, and a block or a month as `--period`. The model took stretches and moves from `check`. All matched.
- **Size:** `check` took 0.9 s on 200,000 blocks. `explain` took at most 1.2 s at its limit of 2,000 trades. 10^18 kWh on the wrong side didn't overflow.

### For the owner to decide
None of these is counted as a bug, but each could hurt a user.

1. **`explain` is slow on a year's book, even if just one hour differs.** With 20,000 blocks over 2027 for one counterparty, and one hour off by 1 kWh, it took 87 s to say that nothing fits. `check` took 0.1 s, and `explain --period 2027-10` took 0.5 s. README.md warns that the time grows with the square, and the book is ten times the agreed limit. Is that limit enough?
2. **A trade that only they have booked can be blamed on one of ours, by `check` too.** We have `A,N,sell,2027-10-05 08:00-12:00,base,4000`. They have A, and a purchase of the same block that we forgot to book. Both commands say "they have left out trade A". README.md warns of this only for `explain`, and NOTES.md says that such a trade gets no explanation. On days of 30 blocks with round quantities, `explain` blamed our trades for it in 8 of 100 tries. Should the report say that it may be a coincidence?
3. **A clock table that's filled in wrongly is believed.** If `offset` holds the offset before each change, 2027-10-31 has 23 hours. If `utc` holds local times, the repeated hour is 04:00, and a plain `02:00` is accepted. `net` exits with 0 both times. Should a table that doesn't follow the German rule get a warning?
4. **A file that's cut inside its last number is believed.** A last row that ends in `base,10`, with no line break, is a trade of 10 kWh. CSV allows that, so refusing it would also refuse some whole files.
5. **A counterparty with no schedule is told that it left out a trade.** `check` on one counterparty's file says "they have left out trade Z" under another's "no schedule" line, if Z is that one's only trade, and exits with 1. So one counterparty can't be checked alone with the whole book. Should there be a way?
6. **Two lines of NOTES.md say more than the program does.**
   - "Extra columns are ignored", but a file with two extra columns both named `note` is refused.
   - A flat load of several trades that's late for all of `--period` "isn't explained". That's so in `check`. `explain` names two such trades as late, as its ticket asks.
