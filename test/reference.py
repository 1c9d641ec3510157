#!/usr/bin/env python3
"""Compares the built program's reports with the textbook Bateman equations in 400-digit arithmetic."""
import datetime
import os
import random
import subprocess
from decimal import Decimal, getcontext

getcontext().prec = 400
LN_2 = Decimal(2).ln()
START = datetime.date(2000, 1, 1)
CERTIFIED = 10**9


def run(*arguments):
    command = [os.environ["PROGRAM"], *map(str, arguments)]
    return subprocess.run(command, check=True, capture_output=True, text=True).stdout


def activities(half_lives, percents, days, early):
    """The source was pure `days` ago, which was `early` days before its reference date."""
    # The textbook's formula divides by zero for equal half-lives, so they're moved a hair apart.
    rates = [LN_2 / half_life * (1 + Decimal(i) / 10**14) for i, half_life in enumerate(half_lives)]
    terms, result = [], []
    for member, rate in enumerate(rates):
        term = CERTIFIED * (rates[0] * early - rate * days).exp()
        for i in range(member):
            term *= rates[i + 1] * percents[i + 1] / 100 / (rates[i] - rate)
            terms[i] *= rate * percents[member] / 100 / (rate - rates[i])
        terms.append(term)
        result.append(sum(terms))
    return result + [sum(result)]


def check(source, half_lives, percents, days, late=0, early=0):
    """The source arrives `late` days after its reference date, or `early` days before it."""
    names = [f"X-{i + 1}" for i in range(len(half_lives))]
    members = [f"{name}={half_life}d" for name, half_life in zip(names, half_lives)]
    chain = ",".join([members[0]] + [f"{m}@{p}%" for m, p in zip(members[1:], percents[1:])])
    reference, arrival = START + datetime.timedelta(early), START + datetime.timedelta(late)
    run("receive", source, chain, f"{CERTIFIED}Bq", "--reference", reference, "--on", arrival)

    expected = activities(half_lives, percents, days, early)
    step = Decimal("1e-40")
    nudged = [
        activities([*half_lives[:i], own * (1 + step), *half_lives[i + 1 :]], percents, days, early)
        for i, own in enumerate(half_lives)
    ]

    report = run("sensitivity", source, "--on", START + datetime.timedelta(days))
    rows = [line.split() for line in report.splitlines()[2:]]
    for member, name in enumerate(names + ["total"]):
        found = [row for row in rows if row[1] == name]
        if expected[member] < Decimal("1e-100"):
            assert found == [[source, name, "0", "-", "-"]], (chain, days, found)
            continue
        assert [row[3].split("=")[0] for row in found] == names[: member + 1], (chain, days, found)
        for row, other in zip(found, nudged):
            sensitivity = (other[member] / expected[member] - 1) / step
            assert abs(Decimal(row[2]) / expected[member] - 1) < Decimal("5.1e-7"), (chain, days, row)
            assert abs(Decimal(row[4]) - sensitivity) < Decimal("5.1e-7"), (chain, days, row)


# Each family draws half-lives in days: far apart, alike, nearly equal, and equal.
rng = random.Random(1)
FAMILIES = [
    lambda: f"{10 ** rng.uniform(-9, 9):.4g}",
    lambda: f"{rng.uniform(1, 30):.3f}",
    lambda: f"{10 + rng.random() * 1e-6:.9f}",
    lambda: rng.choice(["2", "50"]),
]
for family, draw in enumerate(FAMILIES):
    for size in [1, 2, 3, 9, 20]:
        for days in [1, 100, 1000]:
            half_lives = [Decimal(draw()) for _ in range(size)]
            percents = [rng.choice([100, 100, 36]) for _ in range(size)]
            check(f"S{family}.{size}.{days}", half_lives, percents, days)

# Sources that were certified long before they arrived, and ones that arrived early.
for size in [1, 2, 5]:
    for days in [10, 4000]:
        half_lives = [Decimal(f"{rng.uniform(100, 10_000):.1f}") for _ in range(size)]
        percents = [rng.choice([100, 36]) for _ in range(size)]
        for gap in [1, days]:
            check(f"L{size}.{days}.{gap}", half_lives, percents, days, late=gap)
        for gap in [1, days, days + 30]:
            check(f"E{size}.{days}.{gap}", half_lives, percents, days, early=gap)
