#!/usr/bin/env python3
"""Times `explain` in the built program, $PROGRAM, at its limits.

Those are a quarter with 2,000 trades for one counterparty, and a year with 20,000, with up to 100
of them in any hour.
"""
import datetime
import os
import random
import resource
import subprocess

random.seed(1)
with open("clock.csv", "w") as file:
    file.write("utc,offset\n2026-10-25 01:00,+01:00\n2027-03-28 01:00,+02:00\n")
    file.write("2027-10-31 01:00,+01:00\n2028-03-26 01:00,+02:00\n")
with open("peak.csv", "w") as file:
    file.write("days,from,to\nMon-Fri,08:00,20:00\n")

days = [str(datetime.date(2027, 7, 1) + datetime.timedelta(number)) for number in range(92)]
hours = [f"{day} {hour:02}:00" for day in days for hour in range(24)]
NOTHING_FITS = "No explanation fits all of these hours."


def run(*arguments):
    command = [os.environ["PROGRAM"], *arguments, "--clock", "clock.csv", "--peak", "peak.csv"]
    result = subprocess.run(command, capture_output=True, text=True)
    assert result.stderr == "", result.stderr
    return result.stdout.splitlines()


def write_trades(trades):
    with open("trades.csv", "w") as file:
        file.write("id,counterparty,side,period,load,kwh\n")
        for number, (period, load, total) in enumerate(trades):
            file.write(f"T{number},Nord,buy,{period},{load},{total}\n")


def explain(title, ours, theirs, raised=()):
    """Their schedule is the net of `theirs`, with 1 kWh more in each of the hours `raised`."""
    assert len(ours) in (2000, 20_000)
    write_trades(theirs)
    net = dict(row.split(",")[1:] for row in run("net", "trades.csv")[1:])
    net.update({hour: int(net.get(hour, 0)) + 1 for hour in raised})
    with open("schedule.csv", "w") as file:
        file.write("counterparty,hour,kwh\n")
        file.writelines(f"Nord,{hour},{kwh}\n" for hour, kwh in net.items())
    write_trades(ours)

    # This counts the processor's time, as other scripts run beside this one.
    before = resource.getrusage(resource.RUSAGE_CHILDREN)
    lines = run("explain", "trades.csv", "schedule.csv")
    after = resource.getrusage(resource.RUSAGE_CHILDREN)
    seconds = after.ru_utime + after.ru_stime - before.ru_utime - before.ru_stime
    print(f"{title}: {seconds:.1f} s, and at most {after.ru_maxrss // 1024} MB")
    assert seconds < 10, title
    return lines[1:]


def left_out(opening, *numbers):
    mistakes = "; ".join(f"they have left out trade T{number}" for number in numbers)
    return f"  {opening} by 3 mistakes: {mistakes}."


def even_trades(periods, load="base"):
    """Each hour's quantity is even, so no mistakes add up to an odd difference."""
    size = {"base": 2208, "peak": 66 * 12, "offpeak": 2208 - 66 * 12}[load]
    return [
        (period, load, 2 * random.randint(1, 10**9) * {7: size, 10: 24, 16: 1}[len(period)])
        for period in periods
    ]


def even_block(day, start, size):
    period = f"{day} {start:02}:00-{start + size:02}:00"
    return period, "base", 2 * random.randint(1, 10**9) * size


one_day = hours[24:44] * 100
books = {
    "one day": even_trades(one_day),
    "days": even_trades(random.choices(days, k=2000)),
    "quarters and hours": even_trades(["2027-Q3"] * 99 + random.sample(hours, 1901)),
    "peak and offpeak": even_trades(["2027-Q3"] * 99, "peak")
        + even_trades(["2027-Q3"] * 99, "offpeak")
        + even_trades(random.sample(hours, 1802)),
    "alike hours": [(hour, "base", 2) for hour in one_day],
    "alike quarters": [("2027-Q3", "base", 4416)] * 99 + [(h, "base", 2) for h in hours[:1901]],
    "blocks": [even_block(days[n % 92], n % 13, random.randint(2, 12)) for n in range(2000)],
    "blocks in two days": [even_block(days[n // 1000], n % 10 * 2, 2) for n in range(2000)],
}

for title, book in books.items():
    assert explain(f"{title}, nothing fits", book, book, raised=hours) == [
        f"  {NOTHING_FITS}",
        "  2027-07-01 to 2027-09-30: differs in 2208 hours",
        f"    {NOTHING_FITS}",
    ]

book = books["one day"]
assert explain("the last three", book, book[:-3]) == [left_out("Explained", 1997, 1998, 1999)]

# A million explanations fit, and the first of them begins late in the file.
book = [(hour, "base", 2 + index // 100) for index, hour in enumerate(sorted(one_day))]
assert explain("alike", book, book[:1700] + book[1701:1800] + book[1801:1999]) == [
    left_out("Explained", 1700, 1800, 1900),
    left_out("Or", 1700, 1800, 1901),
    left_out("Or", 1700, 1800, 1902),
    "  Others fit too.",
]

# The rest are for a year. Its blocks start at 04:00 or later, clear of the clock changes.
year = [str(datetime.date(2027, 1, 1) + datetime.timedelta(number)) for number in range(365)]
blocks = [
    even_block(random.choice(year), random.randint(4, 19), random.randint(1, 5))
    for _ in range(20_000)
]
assert explain("a year of blocks, one hour off", blocks, blocks, raised=["2027-06-15 12:00"]) == [
    f"  {NOTHING_FITS}",
    "  2027-06-15: differs in 1 hour",
    f"    {NOTHING_FITS}",
]


def even_quarters(count, load):
    """Makes `count` trades for each quarter of the year."""
    peak = [64 * 12, 65 * 12, 66 * 12, 66 * 12]
    base = [2159, 2184, 2208, 2209]
    sizes = {"base": base, "peak": peak, "offpeak": [b - p for b, p in zip(base, peak)]}[load]
    return [
        (f"2027-Q{index + 1}", load, 2 * random.randint(1, 10**9) * size)
        for index, size in enumerate(sizes) for _ in range(count)
    ]


def even_hours(count, per_hour):
    choices = [f"{day} {hour:02}:00" for day in year for hour in range(4, 24)] * per_hour
    return even_trades(random.sample(choices, count))


# Every day differs at 08:00, where peak hours begin, so the most trades could be to blame.
mornings = [f"{day} 08:00" for day in year]
crowded = [f"{day} {hour:02}:00" for day in year[:10] for hour in range(4, 24)] * 100
books = {
    "blocks": blocks,
    "crowded hours": even_trades(crowded),
    "alike hours": [(hour, "base", 2) for hour in crowded],
    "quarters and hours": even_quarters(97, "base") + even_hours(19_612, per_hour=3),
    "peak and offpeak": even_quarters(97, "peak")
        + even_quarters(97, "offpeak")
        + even_hours(19_224, per_hour=3),
}

for title, book in books.items():
    assert explain(f"a year of {title}, nothing fits", book, book, raised=mornings) == [
        f"  {NOTHING_FITS}",
        "  2027-01-01 to 2027-12-31: differs in 365 hours",
        f"    {NOTHING_FITS}",
    ]

assert explain("a year's last three", blocks, blocks[:-3]) == [
    left_out("Explained", 19_997, 19_998, 19_999)
]

# A million explanations fit, and the trades in the first hour that differs end the file.
book = [(hour, "base", 2 + index // 100) for index, hour in enumerate(sorted(crowded)[::-1])]
theirs = [trade for row, trade in enumerate(book) if row not in (19_500, 19_700, 19_900)]
assert explain("a year's alike", book, theirs) == [
    left_out("Explained", 19_500, 19_700, 19_900),
    left_out("Or", 19_500, 19_700, 19_901),
    left_out("Or", 19_500, 19_700, 19_902),
    "  Others fit too.",
]
