#!/usr/bin/env python3
# Runs the built program, $PROGRAM, on 40 years of tables for 600 old codes, and checks that each
# region and year adds up, as do the report's amounts. Then it does so with links, and checks that
# miscoded records change nothing, and that the country is the sum of the regions. An argument sets
# the number of regions.
import collections
import csv
import filecmp
import os
import random
import subprocess
import sys

regions = [f"Region {n}" for n in range(int(sys.argv[1]) if len(sys.argv) > 1 else 40)]
old_codes = [f"{n // 10:02}.{n % 10}" for n in range(600)]
rng = random.Random(1)

# The last five old codes have no records.
targets = {code: rng.sample(range(700), rng.choice([1, 1, 2, 6])) for code in old_codes[:-5]}
with open("dual.csv", "w") as dual:
    dual.write("region,old_code,new_code\n")
    for region in regions:
        for code, new_codes in targets.items():
            for _ in range(rng.randrange(1, 25)):
                dual.write(f"{region},{code},N{rng.choice(new_codes)}\n")

old_totals = collections.Counter()
code_totals = collections.Counter()
files = []
for year in range(1968, 2008):
    files.append(f"{year}.csv")
    with open(files[-1], "w") as table:
        table.write("region,year,old_code,count\n")
        for region in regions:
            for code in old_codes:
                if rng.random() < 0.03:
                    count = rng.choice(["x", ".."])
                else:
                    count = rng.randrange(5000)
                    old_totals[region, str(year)] += count
                    code_totals[code] += count
                table.write(f"{region},{year},{code},{count}\n")



# Returns the words of each line of the report.
def recast(out, *options):
    command = [os.environ["PROGRAM"], "series", "--dual", "dual.csv", "-o", out, *options, *files]
    report = subprocess.run(command, check=True, stderr=subprocess.PIPE, text=True).stderr
    return [line.split() for line in report.splitlines()]


# Checks the totals, and returns the new codes.
def check_series(out, report):
    reported = [(words[3], int(words[words.index("Unassigned:") + 1])) for words in report]
    assert reported == [(code, code_totals[code]) for code in old_codes[-5:]], report

    new_totals = collections.Counter()
    new_codes = set()
    with open(out) as series:
        for row in csv.DictReader(series):
            assert (row["count"] != "") == (row["quality"] in ("exact", "estimated")), row
            new_totals[row["region"], row["year"]] += int(row["count"] or row["partial_count"] or 0)
            new_codes.add(row["new_code"])

    assert new_totals == old_totals
    return new_codes - {""}


check_series("new.csv", recast("new.csv"))

# The last old code has several links to choose between, and the other four without records have none.
links = {**targets, old_codes[-1]: [0, 700]}
with open("links.csv", "w") as table:
    table.write("old_code,new_code\n")
    table.writelines(f"{code},N{to}\n" for code in links for to in links[code])

new_codes = check_series("linked.csv", recast("linked.csv", "--links", "links.csv"))
assert new_codes == {f"N{to}" for code in links for to in links[code]}

miscoded = collections.Counter()
with open("dual.csv", "a") as dual:
    for _ in range(40 * len(regions)):
        code, to = rng.choice(old_codes), rng.randrange(700)
        if to not in links.get(code, []):
            miscoded[code] += 1
            dual.write(f"{rng.choice(regions)},{code},N{to}\n")

report = recast("miscoded.csv", "--links", "links.csv")
assert [(words[3], int(words[-3])) for words in report[:-5]] == sorted(miscoded.items()), report
assert filecmp.cmp("linked.csv", "miscoded.csv", shallow=False)

# The country's rows follow the same regions' rows, and have a count only where every region does.
assert recast("country.csv", "--links", "links.csv", "--country", "All") == report
sums = collections.Counter()
blanks = set()
with open("linked.csv") as plain, open("country.csv") as series:
    for line in plain:
        assert series.readline() == line
        region, year, new_code, count, _, partial, _, old_code = line.rstrip().split(",")
        if region != "region":
            sums[year, old_code, new_code] += int(count or partial or 0)
            if count == "":
                blanks.add((year, old_code, new_code))

    written = [
        (region, (year, old_code, new_code), int(count or partial or 0), count == "")
        for region, year, new_code, count, _, partial, _, old_code in csv.reader(series)
    ]

assert written == [("All", key, sums[key], key in blanks) for key in sorted(sums)]
