#!/usr/bin/env python3
"""Compares the built program, $PROGRAM, with a plain model, on a large random book.

The model gets its clock changes from the C library's time zone rules, and not from a table.
Pass a number of trades to try another size.
"""
import calendar
import collections
import os
import random
import subprocess
import sys
import time

os.environ["TZ"] = "CET-1CEST,M3.5.0,M10.5.0/3"
time.tzset()
random.seed(1)
trade_count = int(sys.argv[1]) if len(sys.argv) > 1 else 10_000


def write(name, header, rows):
    with open(name, "w") as file:
        file.writelines(line + "\n" for line in [header, *rows])


def run(*arguments):
    command = [os.environ["PROGRAM"], *arguments, "--clock", "clock.csv", "--peak", "peak.csv"]
    result = subprocess.run(command, capture_output=True, text=True)
    assert result.stderr == "", result.stderr
    return result.returncode, result.stdout.splitlines()


def new_year(year):
    return calendar.timegm((year, 1, 1, 0, 0, 0)) // 3600


local = {hour: time.localtime(hour * 3600) for hour in range(new_year(2026), new_year(2031))}
write("clock.csv", "utc,offset", [
    time.strftime("%Y-%m-%d %H:%M", time.gmtime(hour * 3600)) + f",+0{1 + now.tm_isdst}:00"
    for hour, now in local.items() if local.get(hour - 1, now).tm_isdst != now.tm_isdst
])
write("peak.csv", "days,from,to", ["Mon-Fri,08:00,20:00"])

label = {hour: time.strftime("%Y-%m-%d %H:%M", now) for hour, now in local.items()}
uses = collections.Counter(label.values())
for hour, text in label.items():
    if uses[text] == 2:
        label[hour] = text + ("A" if local[hour].tm_isdst else "B")

# products[kind][period, load] lists the hours of everything that can be traded from 2027 to 2029.
products = [collections.defaultdict(list) for _ in range(4)]
for hour, now in local.items():
    if 2027 <= now.tm_year <= 2029:
        quarter = f"{now.tm_year}-Q{(now.tm_mon + 2) // 3}"
        is_peak = now.tm_wday < 5 and 8 <= now.tm_hour < 20
        for kind, period in enumerate([quarter, label[hour][:7], label[hour][:10], label[hour]]):
            for load in ["base", "peak" if is_peak else "offpeak"]:
                products[kind][period, load].append(hour)
products = [list(kind.items()) for kind in products]

names = ["agrees", "late", "omits", "wrong"]
net = {name: collections.Counter() for name in names}
trade_rows, omitted = [], None
for number in range(trade_count):
    (period, load), hours = random.choice(random.choice(products))
    name, sign, total = random.choice(names), random.choice([1, -1]), random.randint(1, 10**8)
    trade_rows.append(f"T{number},{name},{'buy' if sign > 0 else 'sell'},{period},{load},{total}")

    # Each hour takes its share of what's left, rounded up.
    deliveries = {}
    for done, hour in enumerate(hours):
        kwh = -(-total // (len(hours) - done))
        total -= kwh
        deliveries[hour] = sign * kwh
    net[name].update(deliveries)
    if name == "omits" and "Q4" in period:
        omitted = number, deliveries
write("trades.csv", "id,counterparty,side,period,load,kwh", trade_rows)


def schedule_rows():
    return [f"{name},{label[hour]},{kwh}" for name in names for hour, kwh in net[name].items()]


code, lines = run("net", "trades.csv")
assert code == 0 and sorted(lines[1:]) == sorted(schedule_rows())

net["late"] = {hour + 1: kwh for hour, kwh in net["late"].items()}
net["omits"].subtract(omitted[1])
for hour in list(net["wrong"]):
    if label[hour].startswith("2028-10-29"):
        net["wrong"][hour] += 10**9
write("schedules.csv", "counterparty,hour,kwh", schedule_rows())

code, lines = run("check", "trades.csv", "schedules.csv")
verdicts = [line for line in lines if not line.startswith(("  20", "  first hour"))]
assert code == 1 and len(verdicts) == 7, verdicts
assert verdicts[0] == "agrees: the schedule agrees", verdicts
assert verdicts[2].endswith("they have everything one hour late."), verdicts
assert verdicts[4].endswith(f"they have left out trade T{omitted[0]}."), verdicts
assert verdicts[5] == "wrong: the schedule differs in 25 hours", verdicts
assert lines[-2].split()[:5] == ["2028-10-29", "00:00", "2028-10-29", "23:00", "25"], lines[-2]
assert lines[-1] == "  No shifted hour or single omitted trade explains this.", lines[-1]
