#!/usr/bin/env python3
"""Checks that the slowest deals that we know of wouldn't freeze the page.

It counts work and not time, so that a slow machine gives the same verdict.
"""
import json
import subprocess
import sys

# This much takes Chromium about 0.7 seconds.
MOST_WORK = 700_000_000

# The shift, the pair and its number of shoppers.
DEALS = [
    (19811, 7, 8),  # A safe shopper uses up the sweep's regions.
    (9058, 8, 9),
    (59353, 8, 9),
    (18510, 8, 9),  # An exposed one does.
    (28869, 8, 9),  # Two shoppers are slow.
    (60453, 8, 9),  # One is, after many attempts.
    (10182, 8, 9),  # It takes 400 attempts.
]

# Checking these with one more bounce takes the longest, and turns each of them down.
EXTRA_ROUNDS = [(17168, 4), (14895, 6), (17998, 4)]

# What's being timed, its line of Stet and that line's result.
checks = [
    (f"shift {shift}, pair {pair}", f"design(Fitting.all[{pair - 1}], {shift}).shoppers.size", str(shoppers))
    for shift, pair, shoppers in DEALS
] + [
    (
        f"shift {shift}, pair {pair}, one more bounce",
        f"design(Fitting.all[{pair - 1}], {shift}).with_one_more_bounce() is none",
        "true",
    )
    for shift, pair in EXTRA_ROUNDS
]

lines = [line for _, line, _ in checks]
command = ["stet", "eval", "site/src/rules/layout.stet", "--cost", "--json", "--for", "5m", *lines]
report = json.loads(subprocess.run(command, stdout=subprocess.PIPE, check=True).stdout)

is_ok = True
for (name, _, result), line in zip(checks, report["lines"], strict=True):
    [case] = line["cases"]
    print(f"{name}: {case['results']}, {case['work']:,} units of work")
    is_ok &= case["results"] == [result] and case["work"] <= MOST_WORK

sys.exit(0 if is_ok else f"A deal has the wrong result, or takes over {MOST_WORK:,} units of work.")
