# Notes

## Open questions about the spec
- **Whose trade is omitted?** Taken to be one of ours that their schedule leaves out. A trade that only they have booked shows as differences with no explanation.
- **What is a shifted hour?** Taken to be either one trade, or everything from the first difference to the last, placed one hour early or late.
- **Must one mistake explain everything?** Yes, for each counterparty. Two mistakes in one schedule give their runs and no explanation.
- **Who gets the odd kilowatt-hours?** The trade's earliest hours, one each. A counterparty that rounds another way shows differences of 1 kWh.
- **Are public holidays peak?** They count as the weekday that they fall on.

## Rules that must always hold
1. A trade's hourly quantities add up exactly to its total, in whole kilowatt-hours.
2. A day has 23 delivery hours when the clocks go forward, 25 when they go back, and otherwise 24.
3. An hour is never guessed. A repeated hour with no mark is refused, and so is a skipped hour or a day that the clock table doesn't cover.
4. In each hour, our net with a counterparty is what we buy from them less what we sell to them.
5. Every hour in which a schedule disagrees is reported once, and no other hour is.
6. An explanation is only given if it accounts for every difference exactly.
