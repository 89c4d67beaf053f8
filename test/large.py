#!/usr/bin/env python3
# Runs the built program, $PROGRAM, on 40 years of tables for 600 old codes, and checks that each
# region and year adds up, as do the report's amounts. An argument sets the number of regions.
import collections
import csv
import os
import random
import subprocess
import sys

regions = [f"Region {n}" for n in range(int(sys.argv[1]) if len(sys.argv) > 1 else 40)]
old_codes = [f"{n // 10:02}.{n % 10}" for n in range(600)]
rng = random.Random(1)

# The last five old codes have no records.
targets = {code: rng.sample(range(700), rng.choice([1, 1, 2, 6])) for code in old_codes[:-5]}
with open("dual.csv", "w") as dual:
    dual.write("region,old_code,new_code\n")
    for region in regions:
        for code, new_codes in targets.items():
            for _ in range(rng.randrange(1, 25)):
                dual.write(f"{region},{code},N{rng.choice(new_codes)}\n")

old_totals = collections.Counter()
code_totals = collections.Counter()
files = []
for year in range(1968, 2008):
    files.append(f"{year}.csv")
    with open(files[-1], "w") as table:
        table.write("region,year,old_code,count\n")
        for region in regions:
            for code in old_codes:
                if rng.random() < 0.03:
                    count = rng.choice(["x", ".."])
                else:
                    count = rng.randrange(5000)
                    old_totals[region, str(year)] += count
                    code_totals[code] += count
                table.write(f"{region},{year},{code},{count}\n")

command = [os.environ["PROGRAM"], "series", "--dual", "dual.csv", "-o", "new.csv", *files]
report = subprocess.run(command, check=True, stderr=subprocess.PIPE, text=True).stderr
reported = [(words[3], int(words[9])) for words in map(str.split, report.splitlines())]
assert reported == [(code, code_totals[code]) for code in old_codes[-5:]], report

new_totals = collections.Counter()
with open("new.csv") as series:
    for row in csv.DictReader(series):
        assert (row["count"] != "") == (row["quality"] in ("exact", "estimated")), row
        new_totals[row["region"], row["year"]] += int(row["count"] or row["partial_count"] or 0)

assert new_totals == old_totals
