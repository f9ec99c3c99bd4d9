#!/usr/bin/env python3
"""Compares the built program, $PROGRAM, with a plain model, on random books.

The model gets its clock changes from the C library's time zone rules, and not from a table.
Pass a number of trades to try another size.
"""
import calendar
import collections
import datetime
import itertools
import os
import random
import re
import subprocess
import sys
import time

os.environ["TZ"] = "CET-1CEST,M3.5.0,M10.5.0/3"
time.tzset()
random.seed(1)
trade_count = int(sys.argv[1]) if len(sys.argv) > 1 else 10_000


def write(name, header, rows):
    with open(name, "w") as file:
        file.writelines(line + "\n" for line in [header, *rows])


def call(*arguments):
    command = [os.environ["PROGRAM"], *arguments, "--clock", "clock.csv", "--peak", "peak.csv"]
    return subprocess.run(command, capture_output=True, text=True)


def run(*arguments):
    result = call(*arguments)
    assert result.stderr == "", result.stderr
    return result.returncode, result.stdout.splitlines()


def new_year(year):
    return calendar.timegm((year, 1, 1, 0, 0, 0)) // 3600


local = {hour: time.localtime(hour * 3600) for hour in range(new_year(2026), new_year(2031))}
changes = [hour for hour, now in local.items() if local.get(hour - 1, now).tm_isdst != now.tm_isdst]
write("clock.csv", "utc,offset", [
    time.strftime("%Y-%m-%d %H:%M", time.gmtime(hour * 3600)) + f",+0{1 + local[hour].tm_isdst}:00"
    for hour in changes
])
write("peak.csv", "days,from,to", ["Mon-Fri,08:00,20:00"])

label = {hour: time.strftime("%Y-%m-%d %H:%M", now) for hour, now in local.items()}
uses = collections.Counter(label.values())
for hour, text in label.items():
    if uses[text] == 2:
        label[hour] = text + ("A" if local[hour].tm_isdst else "B")


def loads_of(hour):
    now = local[hour]
    return ["base", "peak" if now.tm_wday < 5 and 8 <= now.tm_hour < 20 else "offpeak"]


# products[kind][period, load] lists the hours of each quarter, month, day and hour in 2027 to 2029.
products = [collections.defaultdict(list) for _ in range(4)]
for hour, now in local.items():
    if 2027 <= now.tm_year <= 2029:
        quarter = f"{now.tm_year}-Q{(now.tm_mon + 2) // 3}"
        for kind, period in enumerate([quarter, label[hour][:7], label[hour][:10], label[hour]]):
            for load in loads_of(hour):
                products[kind][period, load].append(hour)

# The short day, an ordinary one and the long day.
DAYS = ["2027-03-28", "2027-06-01", "2027-10-31"]

# blocks[period, load] does the same for those days' blocks. Each runs from one of the day's hours,
# as it's written, up to a later one or 24:00.
blocks = collections.defaultdict(list)
for day in DAYS:
    hours = products[2][day, "base"]
    times = [label[hour][11:] for hour in hours] + ["24:00"]
    for start, end in itertools.combinations(range(len(times)), 2):
        for hour in hours[start:end]:
            for load in loads_of(hour):
                blocks[f"{day} {times[start]}-{times[end]}", load].append(hour)

Trade = collections.namedtuple("Trade", "id name sign period load total")
TRADES_HEADER = "id,counterparty,side,period,load,kwh"
SCHEDULE_HEADER = "counterparty,hour,kwh"


def trades_with(name, trades):
    return [trade for trade in trades if trade.name == name]


def hours_of(period, load="base"):
    return next(kind[period, load] for kind in [*products, blocks] if (period, load) in kind)


def deliveries(trade):
    """Each hour takes its share of what's left, rounded up."""
    hours, left, shares = hours_of(trade.period, trade.load), trade.total, {}
    for done, hour in enumerate(hours):
        kwh = -(-left // (len(hours) - done))
        left -= kwh
        shares[hour] = trade.sign * kwh
    return shares


def write_trades(trades):
    """Writes trades.csv, and returns the net with each counterparty."""
    write("trades.csv", TRADES_HEADER, [
        f"{id},{name},{'buy' if sign > 0 else 'sell'},{period},{load},{total}"
        for id, name, sign, period, load, total in trades
    ])
    nets = collections.defaultdict(collections.Counter)
    for trade in trades:
        nets[trade.name].update(deliveries(trade))
    return dict(nets)


def schedule_rows(profiles):
    return [
        f"{name},{label[hour]},{kwh}"
        for name, profile in profiles.items() for hour, kwh in sorted(profile.items())
    ]


def expect(arguments, code, lines):
    """Compares all of the output, apart from the spaces that line up a table."""
    actual_code, actual = run(*arguments)
    for number, (got, wanted) in enumerate(itertools.zip_longest(actual, lines, fillvalue="-")):
        assert got.split() == wanted.split(), (arguments, lines[:number][-8:], got, wanted)
    assert actual_code == code, (arguments, actual_code)


def expect_hours(trades):
    write_trades(trades)
    expect(["hours", "trades.csv"], 0, ["id,counterparty,hour,kwh"] + [
        f"{trade.id},{trade.name},{label[hour]},{kwh}"
        for trade in trades for hour, kwh in deliveries(trade).items()
    ])


def expect_net_and_position(nets):
    expect(["net", "trades.csv"], 0, [SCHEDULE_HEADER] + schedule_rows(nets))
    expect(["position", "trades.csv"], 0, ["hour,kwh"] + [
        f"{label[hour]},{sum(net[hour] for net in nets.values())}"
        for hour in sorted(set().union(*nets.values()))
    ])


def run_table(ours, theirs, differing):
    yield "first hour last hour hours our kWh their kWh each hour"

    # An hour less its position stays the same for as long as the hours are consecutive.
    key = {hour: (hour - at, theirs[hour] - ours[hour]) for at, hour in enumerate(differing)}
    for (_, gap), group in itertools.groupby(differing, key.get):
        hours = list(group)
        our_kwh, their_kwh = (sum(side[hour] for hour in hours) for side in (ours, theirs))
        yield f"{label[hours[0]]} {label[hours[-1]]} {len(hours)} {our_kwh} {their_kwh} {gap:+}"


def trade_causes(trades, ours, theirs, compared, differing):
    """Makes each slip in our own net, and sees whether that gives their schedule."""
    gaps = {hour: theirs[hour] - ours[hour] for hour in differing}
    slips = [
        (None, "an omitted trade: they have left out trade {}"),
        (-1, "a shifted hour: they have trade {} one hour early"),
        (1, "a shifted hour: they have trade {} one hour late"),
    ]
    for (step, cause), trade in itertools.product(slips, trades):
        hours = hours_of(trade.period)
        if differing[0] < hours[0] - 1 or differing[-1] > hours[-1] + 1:
            continue  # This only saves time.
        booked, change = deliveries(trade), collections.Counter()
        change.subtract(booked)
        if step:
            change.update({hour + step: kwh for hour, kwh in booked.items()})
        if {hour: kwh for hour, kwh in change.items() if kwh and hour in compared} == gaps:
            yield cause.format(trade.id)


def move(profile, hours, step):
    taken = {hour: profile[hour] for hour in hours}
    profile.subtract(taken)
    profile.update({hour + step: kwh for hour, kwh in taken.items()})


def move_causes(ours, theirs, compared, differing, step, word):
    """Moves our own net, with and without each end of the differences."""
    for first, last in itertools.product(
        [differing[0], differing[0] + 1], [differing[-1] - 1, differing[-1]]
    ):
        if ours[first] and ours[last] and first + step in compared and last + step in compared:
            moved = ours.copy()
            move(moved, range(first, last + 1), step)
            if all(moved[hour] == theirs[hour] for hour in {*moved, *theirs} if hour in compared):
                hours = label[first] + (f" to {label[last]}" if first < last else "")
                yield f"a shifted hour: they have moved all of {hours} one hour {word}"


def stretch_causes(ours, theirs, compared, differing):
    """Tries every start and end that a shift of all the differing hours could have."""
    first, last = differing[0], differing[-1]
    for step, word in [(-1, "early"), (1, "late")]:
        def fits(hour):
            allowed = [ours[hour - step]] + ([] if hour - step in compared else [0])
            return hour in compared and theirs[hour] in allowed

        def is_excused(edge, is_start):
            # Shift the hours on one side of the edge, and see which aren't then used just once.
            uses = collections.Counter(
                hour - step if (hour >= edge) == is_start else hour
                for hour in range(edge - 3, edge + 3)
            )
            return (
                all(uses[hour] == 1 or ours[hour] == 0 for hour in range(edge - 2, edge + 2))
                or edge in (compared.start, compared.stop)
                or any(abs(edge - change) <= 1 for change in changes)
            )

        all_fit = len(differing) >= 2 and all(map(fits, range(first, last + 1)))
        firsts = itertools.takewhile(fits, itertools.count(first, -1))
        lasts = itertools.takewhile(fits, itertools.count(last))
        if all_fit and (sum(theirs[hour] - ours[hour] for hour in differing) == 0 or (
            any(is_excused(hour, True) for hour in firsts)
            and any(is_excused(hour + 1, False) for hour in lasts)
        )):
            stretch = f"from {label[first]} to {label[last]}"
            yield f"a shifted hour: {stretch} they have everything one hour {word}"
        else:
            yield from move_causes(ours, theirs, compared, differing, step, word)


def differing_hours(ours, theirs, compared):
    return sorted(
        hour for hour in {*ours, *theirs} if hour in compared and ours[hour] != theirs[hour]
    )


def count(number, noun):
    return f"{number} {noun}{'' if number == 1 else 's'}"


def hour_range(period):
    hours = hours_of(period) if period else list(local)
    return range(hours[0], hours[-1] + 1)


def report(name, trades, ours, schedule, compared):
    theirs = collections.Counter(schedule)
    differing = differing_hours(ours, theirs, compared)
    if not differing:
        verdict = "the schedule agrees" if schedule else "no schedule, and nothing is due"
        return [f"{name}: {verdict}"]

    verdict = "the schedule differs" if schedule else "no schedule, but power is due"
    causes = [
        *trade_causes(trades, ours, theirs, compared, differing),
        *stretch_causes(ours, theirs, compared, differing),
    ]
    return [
        f"{name}: {verdict} in {count(len(differing), 'hour')}",
        *run_table(ours, theirs, differing),
        *(f"{'Or' if index else 'Explained'} by {cause}." for index, cause in enumerate(causes)),
        *([] if causes else ["No shifted hour or single omitted trade explains this."]),
    ]


def check_reports(trades, nets, schedules, period):
    """Returns the lines that `check` should print for each counterparty."""
    compared, reports = hour_range(period), {}
    for name in sorted({*nets, *schedules}):
        ours = nets.get(name, collections.Counter())
        reports[name] = report(name, trades_with(name, trades), ours, schedules.get(name), compared)
    return reports


def exit_code(reports):
    return 1 if any(len(lines) > 1 for lines in reports.values()) else 0


def write_schedules(schedules):
    """Spreads the rows over two files in any order, and returns their names."""
    rows = schedule_rows(schedules)
    random.shuffle(rows)
    write("some.csv", SCHEDULE_HEADER, rows[::2])
    write("more.csv", SCHEDULE_HEADER, rows[1::2])
    return ["some.csv", "more.csv"]


def command_line(command, files, period):
    return [command, "trades.csv", *files, *(["--period", period] if period else [])]


def expect_reports(reports, files, period):
    lines = [line for lines in reports.values() for line in lines]
    expect(command_line("check", files, period), exit_code(reports), lines)


def expect_check(trades, nets, schedules, period=None):
    """Returns each counterparty's report."""
    reports = check_reports(trades, nets, schedules, period)
    expect_reports(reports, write_schedules(schedules), period)
    return reports


# Each mistake has its words, how many times they have the trade, and how many hours late.
MISTAKES = [
    ("they have left out trade {}", 0, 0),
    ("they have trade {} twice", 2, 0),
    ("they have trade {} on the wrong side", -1, 0),
    ("they have trade {} one hour early", 1, -1),
    ("they have trade {} one hour late", 1, 1),
]
NOTHING_FITS = "No explanation fits all of these hours."


def change_from(trade, times, step):
    change = collections.Counter()
    for hour, kwh in deliveries(trade).items():
        change[hour] -= kwh
        change[hour + step] += times * kwh
    return change


def explanation_lines(trades, ours, theirs, compared):
    """Tries every one, two and three mistakes, in every hour that anything could change."""
    differing = differing_hours(ours, theirs, compared)
    mistakes = [
        (trade.id, words.format(trade.id), change_from(trade, times, step))
        for trade in trades for words, times, step in MISTAKES
    ]
    touched = {hour for _, _, change in mistakes for hour in change if hour in compared}
    hours = differing + sorted(touched - set(differing))

    for size in [1, 2, 3]:
        found = [
            "; ".join(words for _, words, _ in made)
            for made in itertools.combinations(mistakes, size)
            if len({id for id, _, _ in made}) == size and all(
                ours[hour] + sum(change[hour] for _, _, change in made) == theirs[hour]
                for hour in hours
            )
        ]
        if size == 1:
            causes = stretch_causes(ours, theirs, compared, differing)
            found += [cause.removeprefix("a shifted hour: ") for cause in causes]
        if found:
            return [
                f"{'Or' if index else 'Explained'} by {count(size, 'mistake')}: {words}."
                for index, words in enumerate(found[:3])
            ] + (["Others fit too."] if len(found) > 3 else [])
    return [NOTHING_FITS]


def day_lines(trades, ours, theirs, compared):
    hours_by_day = collections.Counter(
        label[hour][:10] for hour in differing_hours(ours, theirs, compared)
    )

    # As with runs, a day less its position stays the same while the days are consecutive.
    key = {
        day: (
            datetime.date.fromisoformat(day).toordinal() - at,
            explanation_lines(trades, ours, theirs, hour_range(day)),
        )
        for at, day in enumerate(hours_by_day)
    }
    for (_, lines), group in itertools.groupby(hours_by_day, key.get):
        days = list(group)
        dates = days[0] + (f" to {days[-1]}" if len(days) > 1 else "")
        yield f"{dates}: differs in {count(sum(hours_by_day[day] for day in days), 'hour')}"
        yield from (f"  {line}" for line in lines)


def explain_lines(reports, trades, nets, schedules, period):
    """Returns what `explain` should print, where `check` prints these reports."""
    compared, lines = hour_range(period), []
    for name, (first_line, *table) in reports.items():
        lines.append(first_line)
        if table and name in schedules:
            ours = nets.get(name, collections.Counter())
            case = trades_with(name, trades), ours, collections.Counter(schedules[name]), compared
            rest = explanation_lines(*case)
            if rest == [NOTHING_FITS] and len(period or "") < len("2027-10-31"):
                rest += day_lines(*case)
            lines += [f"  {line}" for line in rest]
    return lines


def expect_check_and_explain(trades, nets, schedules, period=None):
    """Runs both commands on the same files, and returns what `explain` prints."""
    files = write_schedules(schedules)
    reports = check_reports(trades, nets, schedules, period)
    expect_reports(reports, files, period)

    # This output has no table, so even its spaces have to match.
    lines = explain_lines(reports, trades, nets, schedules, period)
    code, actual = run(*command_line("explain", files, period))
    for number, (got, wanted) in enumerate(itertools.zip_longest(actual, lines)):
        assert got == wanted, (period, lines[:number][-8:], got, wanted)
    assert code == exit_code(reports), code
    return "\n".join(lines)


def test_large_book():
    choices = [list(kind) for kind in products]
    trades = [
        Trade(
            f"T{number}",
            random.choice(["agrees", "late", "omits", "wrong"]),
            random.choice([1, -1]),
            *random.choice(random.choice(choices)),
            random.randint(1, 10**8),
        )
        for number in range(trade_count)
    ]
    expect_hours(trades[:300])  # All of them would make five million lines.
    nets = write_trades(trades)
    expect_net_and_position(nets)

    omitted = next(trade for trade in trades if trade.name == "omits" and "Q4" in trade.period)
    schedules = {name: net.copy() for name, net in nets.items()}
    schedules["late"] = {hour + 1: kwh for hour, kwh in nets["late"].items()}
    schedules["omits"].subtract(deliveries(omitted))
    schedules["wrong"].update({hour: 10**9 for hour in hours_of("2028-10-29")})

    # The model has to find what was planted, as well as agree with the program.
    reports = expect_check(trades, nets, schedules)
    assert reports["agrees"] == ["agrees: the schedule agrees"]
    assert reports["late"][-1].startswith("Explained by a shifted hour: from ")
    assert reports["late"][-1].endswith("they have everything one hour late.")
    assert reports["omits"][-1] == (
        f"Explained by an omitted trade: they have left out trade {omitted.id}."
    )
    assert reports["wrong"][0] == "wrong: the schedule differs in 25 hours"
    assert reports["wrong"][-2].startswith("2028-10-29 00:00 2028-10-29 23:00 25 ")
    assert reports["wrong"][-1] == "No shifted hour or single omitted trade explains this."

    for period in [omitted.period, "2028-10"]:
        expect_check(trades, nets, schedules, period)


def make_mistake(schedule, trades, hours):
    mistake = random.choice(["omit", "move", "miscount", "stretch", "stretch", "stretch", "pile"])
    step = random.choice([-1, 1])
    if mistake == "stretch":
        start, end = sorted(random.sample(hours, 2))
        for hour, kwh in [(hour, schedule[hour - step]) for hour in range(start, end)]:
            schedule[hour] = kwh
    elif mistake == "pile":
        move(schedule, range(*sorted(random.sample(hours, 2))), step)
    elif mistake == "miscount" or not trades:
        schedule[random.choice(hours)] += step
    else:
        booked = deliveries(random.choice(trades))
        schedule.subtract(booked)
        if mistake == "move":
            schedule.update({hour + step: kwh for hour, kwh in booked.items()})


def test_small_books(day):
    """Each counterparty trades a few hours around the day's start or end, and may make mistakes.

    The quantities are small, so that trades often look alike, cancel out or make a flat load.
    """
    trades, hours_by_name = [], {}
    for number in range(1000):
        name = f"C{number}"
        midnight = random.choice([hours_of(day)[0], hours_of(day)[-1] + 1])
        hours_by_name[name] = range(midnight - 4, midnight + 8)
        periods = [label[hour] for hour in random.choices(hours_by_name[name], k=number % 16)]
        for period in periods + random.choice([[], [day]]):
            sign, total = random.choice([1, 1, -1]), random.randint(1, 2 * len(hours_of(period)))
            trades.append(Trade(f"T{len(trades)}", name, sign, period, "base", total))
    random.shuffle(trades)
    nets = write_trades(trades)
    expect_net_and_position(nets)

    schedules = {}
    for name, hours in hours_by_name.items():
        schedule = collections.Counter(nets.get(name))
        for _ in range(random.choice([0, 1, 1, 1, 1, 2])):
            make_mistake(schedule, trades_with(name, trades), hours)
        sent = random.choices([list(schedule), hours_of(day), []], weights=[15, 4, 1])[0]
        if sent:
            schedules[name] = {hour: schedule[hour] for hour in sent}

    for period in [None, day]:
        printed = str(expect_check(trades, nets, schedules, period))
        for outcome in [
            "agrees", "power is due", "left out", "they have trade", "Or by", "No shifted hour",
            "everything one hour early", "everything one hour late", "moved all of",
        ]:
            assert outcome in printed, (day, period, outcome)
    expect_check(trades, nets, schedules, label[hours_of(day)[3]])
    expect_check(trades, nets, nets)


def small_trade(id, name, period, load):
    """Most have 1 or 2 kWh in every hour, so that several explanations often fit."""
    size = len(hours_of(period, load))
    total = random.choice([size, 2 * size, random.randint(1, 9 * size)])
    return Trade(id, name, random.choice([1, -1]), period, load, total)


def mistaken_schedule(net, trades, hours):
    """Makes mistakes in up to four of the trades, and at times one more of any kind in `hours`."""
    schedule = collections.Counter(net)
    for trade in random.sample(trades, min(len(trades), random.randint(0, 4))):
        schedule.update(change_from(trade, *random.choice(MISTAKES)[1:]))
    if random.random() < 0.3:
        make_mistake(schedule, trades, hours)
    return schedule


def test_several_mistakes(day):
    """Each counterparty has a few small trades around the day, and makes up to five mistakes."""
    hours = hours_of(day)
    days = [label[hours[0] - 1][:10], day, label[hours[-1] + 1][:10]]
    trades, hours_by_name = [], {}
    for number in range(300):
        name = f"C{number}"
        midnight = random.choice([hours[0], hours[-1] + 1])
        hours_by_name[name] = range(midnight - 2, midnight + 4)
        periods = [label[hour] for hour in hours_by_name[name]] * 2 + days
        if number % 30 == 4:
            periods = [day[:7], day[:7], day, label[midnight]]
        for period in random.choices(periods, k=number % 8):
            load = random.choice([
                load for load in ["base", "base", "peak", "offpeak"]
                if any((period, load) in kind for kind in products)
            ])
            trades.append(small_trade(f"T{len(trades)}", name, period, load))
    random.shuffle(trades)
    nets = write_trades(trades)

    schedules = {}
    for name, near in hours_by_name.items():
        schedule = mistaken_schedule(nets.get(name), trades_with(name, trades), near)
        if schedule and random.random() < 0.95:
            schedules[name] = schedule

    printed = "".join(
        expect_check_and_explain(trades, nets, schedules, period)
        for period in [None, day[:7], day, label[hours[0]]]
    )
    for outcome in [
        "agrees", "power is due", "left out", "twice", "wrong side", "one hour early",
        "one hour late", "everything one hour", "moved all of", "Or by 1 mistake",
        "Or by 2 mistakes", "Or by 3 mistakes", "Others fit too", r" to [-\d]+: differs",
        "    Explained by 3 mistakes", f"    {NOTHING_FITS}",
    ]:
        assert re.search(outcome, printed), (day, outcome)
    expect_check_and_explain(trades, nets, nets)


def test_every_block():
    trades = [
        Trade(f"T{number}", "C", random.choice([1, -1]), *product, random.randint(1, 10**4))
        for number, product in enumerate(blocks)
    ]
    expect_hours(trades)
    expect_net_and_position(write_trades(trades))


def test_other_blocks_are_refused(day):
    times = ["00:00", "01:00", "01:00A", "02:00", "02:00A", "02:00B", "03:00", "23:00", "24:00"]
    for start, end in itertools.product(times, times):
        period = f"{day} {start}-{end}"
        if (period, "base") not in blocks:
            row = f"T,C,buy,{period},base,9"
            write("trades.csv", TRADES_HEADER, [row])
            result = call("hours", "trades.csv")
            assert (result.returncode, result.stdout) == (2, ""), period
            assert "trades.csv: line 2: " in result.stderr, period


def test_mistakes_in_blocks(day):
    """Each counterparty has a few blocks that may overlap, and makes up to five mistakes."""
    hours, trades = hours_of(day), []
    choices = [(period, load) for period, load in blocks if period.startswith(day)]
    for number in range(100):
        for period, load in random.choices(choices, k=1 + number % 6):
            trades.append(small_trade(f"T{len(trades)}", f"C{number}", period, load))
    random.shuffle(trades)
    nets = write_trades(trades)

    schedules = {
        name: mistaken_schedule(net, trades_with(name, trades), hours) for name, net in nets.items()
    }

    periods = [f"{day} {times}" for times in ["00:00-24:00", "01:00-04:00", "07:00-21:00"]]
    printed = "".join(
        expect_check_and_explain(trades, nets, schedules, period) for period in [None, *periods]
    )
    for outcome in [
        "agrees", "left out", "twice", "wrong side", "one hour early", "one hour late",
        "everything one hour", "by 2 mistakes", "by 3 mistakes", NOTHING_FITS,
    ]:
        assert outcome in printed, (day, outcome)


def test_nothing_to_compare(day):
    """A trade and a row, if any, lie just inside or just outside the day."""
    hours = hours_of(day)
    places = [[], *([hour] for hour in [hours[0] - 1, hours[0], hours[-1], hours[-1] + 1])]
    for traded, listed, period in itertools.product(places, places, [None, day]):
        trades = [Trade("T", "A", 1, label[hour], "base", 5) for hour in traded]
        nets, schedules = write_trades(trades), {"B": {hour: 0} for hour in listed}
        if any(hour in hour_range(period) for hour in traded + listed):
            expect_check_and_explain(trades, nets, schedules, period)
            continue
        write("some.csv", SCHEDULE_HEADER, schedule_rows(schedules))
        for command in ["check", "explain"]:
            result = call(*command_line(command, ["some.csv"], period))
            assert (result.returncode, result.stdout) == (2, ""), (traded, listed, period)
            assert "nothing to compare" in result.stderr, result.stderr


test_large_book()
for day in DAYS:
    test_small_books(day)
for day in DAYS:
    test_several_mistakes(day)
test_every_block()
for day in DAYS:
    test_other_blocks_are_refused(day)
    test_mistakes_in_blocks(day)
    test_nothing_to_compare(day)
