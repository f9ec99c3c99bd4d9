#!/usr/bin/env python3
"""Times `explain` in the built program, $PROGRAM, at its limits.

Those are a quarter with 2,000 trades for one counterparty, and a year with 20,000, with up to 100
of them in any hour.
"""
import collections
import datetime
import os
import random
import resource
import subprocess

random.seed(1)
with open("clock.csv", "w") as file:
    file.write("utc,offset\n2026-10-25 01:00,+01:00\n2027-03-28 01:00,+02:00\n")
    file.write("2027-10-31 01:00,+01:00\n2028-03-26 01:00,+02:00\n")
with open("peak.csv", "w") as file:
    file.write("days,from,to\nMon-Fri,08:00,20:00\n")

YEAR = [str(datetime.date(2027, 1, 1) + datetime.timedelta(number)) for number in range(365)]
THIRD_QUARTER = [day for day in YEAR if "2027-07-01" <= day <= "2027-09-30"]
NOTHING_FITS = "No explanation fits all of these hours."

# What a trade delivers, and in how many hours.
Product = collections.namedtuple("Product", "period load size")


def quarter(number, load="base"):
    base = [2159, 2184, 2208, 2209][number - 1]
    peak = [64, 65, 66, 66][number - 1] * 12
    size = {"base": base, "peak": peak, "offpeak": base - peak}[load]
    return Product(f"2027-Q{number}", load, size)


def whole_day(day):
    return Product(day, "base", 24)


def block(day, start, size):
    return Product(f"{day} {start:02}:00-{start + size:02}:00", "base", size)


def single_hours(days, times):
    return [Product(f"{day} {hour:02}:00", "base", 1) for day in days for hour in times]


def trade(product, kwh_each_hour):
    return product.period, product.load, kwh_each_hour * product.size


def even_trades(products):
    """Each hour's quantity is even, so no mistakes add up to an odd difference."""
    return [trade(product, 2 * random.randint(1, 10**9)) for product in products]


def alike_trades(products):
    return [trade(product, 2) for product in products]


def alike_by_the_hundred(products):
    return [trade(product, 2 + row // 100) for row, product in enumerate(products)]


def run(*arguments):
    command = [os.environ["PROGRAM"], *arguments, "--clock", "clock.csv", "--peak", "peak.csv"]
    result = subprocess.run(command, capture_output=True, text=True)
    assert result.stderr == "", result.stderr
    return result.stdout.splitlines()


def write_trades(trades):
    with open("trades.csv", "w") as file:
        file.write("id,counterparty,side,period,load,kwh\n")
        for number, (period, load, total) in enumerate(trades):
            file.write(f"T{number},Nord,buy,{period},{load},{total}\n")


def explain(title, ours, theirs, raised=()):
    """Their schedule is the net of `theirs`, with 1 kWh more in each of the hours `raised`."""
    assert len(ours) in (2000, 20_000)
    write_trades(theirs)
    net = dict(row.split(",")[1:] for row in run("net", "trades.csv")[1:])
    net.update({hour.period: int(net.get(hour.period, 0)) + 1 for hour in raised})
    with open("schedule.csv", "w") as file:
        file.write("counterparty,hour,kwh\n")
        file.writelines(f"Nord,{hour},{kwh}\n" for hour, kwh in net.items())
    write_trades(ours)

    # This counts the processor's time, as other scripts run beside this one.
    before = resource.getrusage(resource.RUSAGE_CHILDREN)
    lines = run("explain", "trades.csv", "schedule.csv")
    after = resource.getrusage(resource.RUSAGE_CHILDREN)
    seconds = after.ru_utime + after.ru_stime - before.ru_utime - before.ru_stime
    print(f"{title}: {seconds:.1f} s, and at most {after.ru_maxrss // 1024} MB")
    assert seconds < 10, title
    return lines[1:]


def expect_nothing_fits(title, book, raised, heading):
    lines = explain(f"{title}, nothing fits", book, book, raised)
    assert lines == [f"  {NOTHING_FITS}", f"  {heading}", f"    {NOTHING_FITS}"], lines


def left_out(opening, *rows):
    mistakes = "; ".join(f"they have left out trade T{row}" for row in rows)
    return f"  {opening} by 3 mistakes: {mistakes}."


def expect_last_three(title, book):
    lines = explain(f"{title}, the last three left out", book, book[:-3])
    assert lines == [left_out("Explained", *range(len(book) - 3, len(book)))], lines


def expect_first_of_alike(title, book, omitted, first, second, third):
    """Each omitted trade is one of a hundred alike, which begin at the three other rows.

    So a million explanations fit.
    """
    theirs = [each for row, each in enumerate(book) if row not in omitted]
    lines = explain(f"{title}, three alike left out", book, theirs)
    assert lines == [
        left_out("Explained", first, second, third),
        left_out("Or", first, second, third + 1),
        left_out("Or", first, second, third + 2),
        "  Others fit too.",
    ], lines


def test_quarter():
    days = THIRD_QUARTER
    hours = single_hours(days, range(24))
    one_day = single_hours([days[1]], range(20)) * 100
    books = {
        "one day": even_trades(one_day),
        "days": even_trades(map(whole_day, random.choices(days, k=2000))),
        "quarters and hours": even_trades([quarter(3)] * 99 + random.sample(hours, 1901)),
        "peak and offpeak": even_trades([quarter(3, "peak")] * 99 + [quarter(3, "offpeak")] * 99)
            + even_trades(random.sample(hours, 1802)),
        "alike hours": alike_trades(one_day),
        "alike quarters": alike_trades([quarter(3)] * 99 + hours[:1901]),
        "blocks": even_trades(
            block(days[n % 92], n % 13, random.randint(2, 12)) for n in range(2000)
        ),
        "blocks in two days": even_trades(
            block(days[n // 1000], n % 10 * 2, 2) for n in range(2000)
        ),
    }
    for title, book in books.items():
        heading = "2027-07-01 to 2027-09-30: differs in 2208 hours"
        expect_nothing_fits(f"a quarter: {title}", book, hours, heading)

    expect_last_three("a quarter: one day", books["one day"])

    # The first explanation begins late in the file.
    book = alike_by_the_hundred(sorted(one_day))
    expect_first_of_alike("a quarter", book, [1700, 1800, 1999], 1700, 1800, 1900)


def every_quarter(count, load):
    return [quarter(number, load) for number in [1, 2, 3, 4] for _ in range(count)]


def test_year():
    # Blocks and hours start at 04:00 or later, clear of the clock changes.
    hours = single_hours(YEAR, range(4, 24))
    crowded = single_hours(YEAR[:10], range(4, 24)) * 100
    books = {
        "blocks": even_trades(
            block(random.choice(YEAR), random.randint(4, 19), random.randint(1, 5))
            for _ in range(20_000)
        ),
        "crowded hours": even_trades(crowded),
        "alike hours": alike_trades(crowded),
        "quarters and hours": even_trades(every_quarter(97, "base"))
            + even_trades(random.sample(hours * 3, 19_612)),
        "peak and offpeak": even_trades(every_quarter(97, "peak") + every_quarter(97, "offpeak"))
            + even_trades(random.sample(hours * 3, 19_224)),
    }
    noon, heading = single_hours(["2027-06-15"], [12]), "2027-06-15: differs in 1 hour"
    expect_nothing_fits("a year: blocks with one hour off", books["blocks"], noon, heading)

    # Every day differs at 08:00, where peak hours begin, so the most trades could be to blame.
    for title, book in books.items():
        heading = "2027-01-01 to 2027-12-31: differs in 365 hours"
        expect_nothing_fits(f"a year: {title}", book, single_hours(YEAR, [8]), heading)

    expect_last_three("a year: blocks", books["blocks"])

    # The trades in the first hour that differs end the file.
    book = alike_by_the_hundred(sorted(crowded, reverse=True))
    omitted = [19_500, 19_700, 19_900]
    expect_first_of_alike("a year", book, omitted, *omitted)


test_quarter()
test_year()
